// Checks a proposed building against a zoning plan.

import ./plan
