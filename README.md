# Gremlin in the Server Hall

A two-player game, served over HTTP. The builder places copies of services across racks, and the
gremlin picks which power and cooling parts break.
