genes Rph15
line Compass
line Wild has Rph15

BC1 = Compass x Wild then backcross to Compass selecting Rph15
Resistant = BC1 then self selecting fixed Rph15
want 2 plants of Resistant
