// Directs the move of a busy table to a new one. The calling tool keeps the connections, the rows
// and the clock.
