# Profit Still on the Shelf

An HTTP service that follows goods sold between a group's own companies, and finds how much internal
markup remains in stock that no outside customer has bought. It keeps its data in Postgres.
