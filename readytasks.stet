// Follows a dependency graph as work finishes, and says what may start next.

pub module

import ./src/conditions

pub type Condition = conditions.Condition
