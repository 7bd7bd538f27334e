# deltabase

Plans which items to store whole, and which as differences from a similar item.
