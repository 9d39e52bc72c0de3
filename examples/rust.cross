# Stack leaf rust and virus resistance in a malting variety, without the wild brittle ear.
genes Rph15, Ryd2, Brittle
confidence 95%
germination 90%

line Compass
line Franklin has Ryd2
line Wild has Rph15, Brittle from season 2  # in quarantine until then

Rust = Compass x Wild then backcross to Compass 2 times selecting Rph15, no Brittle
Virus = Compass x Franklin then backcross to Compass selecting Ryd2
Stack = Rust x Virus then select Rph15, Ryd2
  then self selecting fixed Rph15, fixed Ryd2

want 3 plants of Stack
want 2 plants of Rust then self selecting fixed Rph15
