// The ways that a boast can combine two numbers.
import ./numeral { Amount, counted }

pub table Operator | precedence: Int {
  plus             | 1
  times            | 2
  power            | 3
  tower            | 3
}

// A word that follows a number and stands for an operator and its second operand. Its verb
// makes a phrase: "double it" stands for "(that doubled)".
pub table Suffix | verb: Str | operator: Operator | operand: Amount {
  doubled        | "double"  | :times             | counted(2)
  tripled        | "triple"  | :times             | counted(3)
  squared        | "square"  | :power             | counted(2)
  cubed          | "cube"    | :power             | counted(3)
}
