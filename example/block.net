# Two pipeline stages with an inverter between them.
input clk d
flop first DFF rise clk d q0
gate invert NOT q0 n0
flop second DFF rise clk n0 q1
output q1
