The whole plan succeeds with at least 95% confidence, over 14 sowings left to chance.
It assumes 90% germination, 20 seeds per crossed plant and 100 per selfed plant.

Line      Seeds  From                Genes of the plants kept
Compass      16  stock               none
Franklin      3  stock               Ryd2 fixed
Wild          3  stock               Rph15 fixed; Brittle fixed
Rust:1        5  Compass x Wild      Rph15 het; Brittle het
Rust:2       23  Rust:1 x Compass    Rph15 het
Rust         18  Rust:2 x Compass    Rph15 het
Virus:1       3  Compass x Franklin  Ryd2 het
Virus        14  Virus:1 x Compass   Ryd2 het
Stack:1      32  Rust x Virus        Rph15 het; Ryd2 het
Stack       169  Stack:1 selfed      Rph15 fixed; Ryd2 fixed
want:1       32  Rust selfed         Rph15 fixed

Season 1
  Sow 3 seeds of Compass. Keep 1 plant.
  Sow 3 seeds of Franklin. Keep 1 plant.
  Cross Compass (1 plant) x Franklin (1 plant). Harvest 3 seeds of Virus:1.

Season 2
  Sow 5 seeds of Compass. Keep 2 plants: 1 for Virus, 1 for Rust:1.
  Sow 3 seeds of Wild. Keep 1 plant.
  Sow 3 seeds of Virus:1. Keep 1 plant.
  Cross Compass (1 plant) x Wild (1 plant). Harvest 5 seeds of Rust:1.
  Cross Virus:1 (1 plant) x Compass (1 plant). Harvest 14 seeds of Virus.

Season 3
  Sow 5 seeds of Compass. Keep 2 plants.
  Sow 5 seeds of Rust:1. Keep 2 plants.
  Cross Rust:1 (2 plants) x Compass (2 plants). Harvest 23 seeds of Rust:2.

Season 4
  Sow 3 seeds of Compass. Keep 1 plant.
  Sow 23 seeds of Rust:2. Select Rph15, no Brittle (1/4 qualify). Keep 1 plant.
  Cross Rust:2 (1 plant) x Compass (1 plant). Harvest 18 seeds of Rust.

Season 5
  Sow 18 seeds of Rust. Select Rph15, no Brittle (1/2 qualify). Keep 3 plants: 1 for want:1, 2 for Stack:1.
  Sow 14 seeds of Virus. Select Ryd2 (1/2 qualify). Keep 2 plants.
  Cross Rust (2 plants) x Virus (2 plants). Harvest 32 seeds of Stack:1.
  Self Rust (1 plant). Harvest 32 seeds of want:1.

Season 6
  Sow 32 seeds of Stack:1. Select Rph15, Ryd2 (1/4 qualify). Keep 2 plants.
  Sow 32 seeds of want:1. Select fixed Rph15 (1/4 qualify). Keep 2 plants.
  Self Stack:1 (2 plants). Harvest 169 seeds of Stack.
  Done: 2 plants of want:1.

Season 7
  Sow 169 seeds of Stack. Select fixed Rph15, fixed Ryd2 (1/16 qualify). Keep 3 plants.
  Done: 3 plants of Stack.
