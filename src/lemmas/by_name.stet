// Promises go by the names on a statement, and the code goes by positions. These lemmas show that
// both find the same things. Nothing here runs.
import ../account { Account }
import ../family { Family }
import ../promises/hours { only_covered_time_is_funded }

// No other child has the name of child `i`, and no other grant of theirs has the scheme at `index`.
pub proof fn names_pick_out(family: Family, i: Int, index: Int) {
  require family.is_consistent()
  require 0 <= i < family.children.size, 0 <= index < family.children[i].funded_hours.size

  spec children = family.children
  spec grants = children[i].funded_hours
  claim every j, child in children { (child.name == children[i].name) == (j == i) }
  claim every j, grant in grants { (grant.scheme == grants[index].scheme) == (j == index) }
}

// The lines that name the scheme at `index` of child `i` are just those that have its position.
pub proof fn lines_pick_out(accounts: [Account], family: Family, i: Int, index: Int) {
  require family.is_consistent(), only_covered_time_is_funded(accounts, family)
  require 0 <= i < family.children.size, 0 <= index < family.children[i].funded_hours.size

  spec scheme = family.children[i].funded_hours[index].scheme
  claim every part in accounts[i].funded { (part.scheme == scheme) == (part.grant == index) }

  names_pick_out(family, i, index)
}
