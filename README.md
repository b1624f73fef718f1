# What the Wafers Carry Over

An HTTP service that tracks metal and additives through a chip plant's plating baths. It keeps its
data in Postgres.
