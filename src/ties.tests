type Name = a | b | c

test "a clock is a leader just while some clock follows it" (changes: List<(Name, Name?)>) {
  var ties = Ties(), leaders: [Name?; 3] = [none, none, none]
  for (follower, leader) in changes {
    ties.set(follower.name, leader.map(name => Tie { leader: name.name, offset: 0 }))
    leaders[Int(follower)] = leader
    for name in Name.all {
      expect ties.is_follower(name.name) == (leaders[Int(name)] is not none)
      expect ties.is_leader(name.name) == leaders.has(name)
    }
  }
}
