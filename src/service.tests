expect ran_out_of_time(:not_sent(:timed_out)) and not ran_out_of_time(:not_sent(:peer_closed))
expect ran_out_of_time(:truncated(201, :timed_out))
expect not ran_out_of_time(:truncated(201, :ended_early))
expect not ran_out_of_time(:truncated(422, :timed_out))
