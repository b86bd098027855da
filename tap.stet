// Reads Test Anything Protocol (TAP) output as a running test suite prints it.
