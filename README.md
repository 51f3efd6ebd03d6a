# Anchorage berth queue
A line-protocol server that keeps a port's berth queue and each ship's laytime statement.
