// Reads spelled-out English numbers into exact values.

pub module

import ./src/fraction

pub type Fraction = fraction.Fraction
