// The ways that a boast can combine two numbers.
import ./numeral { Amount, counted }

pub table Operator | precedence: Int {
  plus             | 1
  times            | 2
  power            | 3
  tower            | 3
}

// A word that follows a number and stands for an operator and its second operand.
pub table Suffix | operator: Operator | operand: Amount {
  doubled        | :times             | counted(2)
  tripled        | :times             | counted(3)
  squared        | :power             | counted(2)
  cubed          | :power             | counted(3)
}
