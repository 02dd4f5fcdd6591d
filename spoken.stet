// Reads spelled-out English numbers into exact values.

pub module
