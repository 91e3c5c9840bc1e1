// What the model maker allows a mold to have.
import cli

pub type CoreCount = Int where 0 <= it <= 4, "has to be from 0 to 4"
pub type InsertCount = Int where it >= 0, "can't be negative"
pub type InsertSize = Int where it >= 1, "has to be 1 or more"

// Each field is an option of the command, and the comment beside it is that option's help.
pub data Limits {
  max_cores: CoreCount = 0,          // use at most N side cores, from 0 to 4
  max_inserts: InsertCount? = none,  // use at most N inserts, and fill what's still trapped
  min_insert_size: InsertSize = 1,   // fill each insert that has fewer than N cubes
}

pub Limits is cli.Cli {
  max_cores as "--cores N",
  max_inserts as "--max-inserts N",
  min_insert_size as "--min-insert-size N"
}
