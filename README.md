# Pairwise test case tables

An HTTP service that builds short tables of test cases in which every possible pair of values
appears together. SPEC.md describes it.
