# Artwork Location History

An HTTP service on Postgres that records where each of a gallery's pieces is, and has been.
