# spoken

A Stet package that reads spelled-out English numbers into exact values.
