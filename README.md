# Cooperative Hours and Shares

An HTTP service that resolves members' overlapping timer events into worked hours, and shows how a cooperative's surplus would divide under its agreed weights.
