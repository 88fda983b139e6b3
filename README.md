# Paddock Rest and Forage Planner

An HTTP service for planning herd moves among paddocks, as SPEC.md describes.
