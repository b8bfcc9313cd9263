// The NAT table for one tunnel endpoint.

pub module
