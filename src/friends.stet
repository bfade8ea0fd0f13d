// The friends who are out in the street. Each has a color of their own, so a Friend also stands for
// that color.

pub table Friend | title: Str | color: Str {
  asha           | "Asha"     | "pink"
  bilal          | "Bilal"    | "green"
  charu          | "Charu"    | "yellow"
  dev            | "Dev"      | "blue"
  esha           | "Esha"     | "orange"
  farid          | "Farid"    | "purple"
  gauri          | "Gauri"    | "red"
  hari           | "Hari"     | "teal"
}

pub fn Friend.initial(self) -> Str { @title[..1] }
