// Checks a proposed building against a zoning plan.

pub module
