# Exact Global Top List

A coordinator that finds each day's most requested files across many edge sites, in three short rounds.
