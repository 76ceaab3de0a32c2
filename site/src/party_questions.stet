// The changes that she has to agree to first. Another tab may go on while the question is open, so
// each takes the paddler as she was when it was asked, and fails if that's outdated.
part of party

// What a paddler has done, in another tab, since a question about her was asked.
pub type Outdated = has_begun | has_passed

// The position of the paddler whom a question was about, or none if she has been removed since. It
// fails if she has begun a checkout or become "Ready" since.
fn Party.vet_question(self, asked: Paddler) -> Size? {
  at = try @position(asked.id)
  now = @paddlers[at]

  // Each of these finds a new checkout that the other misses. Clearing her logbook takes the id
  // away, and a tab with an older page drops the count when it saves.
  has_new_id = now.checkout is some(latest) and latest.id != asked.checkout?.id
  has_higher_count = now.checkouts_begun > asked.checkouts_begun
  if has_new_id or has_higher_count { fail Outdated.has_begun }
  if now.standing() == :ready and asked.standing() != :ready { fail Outdated.has_passed }
  at
}

// Since the question was asked, she has begun a checkout or become "Ready".
spec fn Party.has_outdated(self, asked: Paddler) -> Bool {
  any now in @paddlers {
    now.id == asked.id
      and (now.checkouts_begun > asked.checkouts_begun
        or (now.checkout is some(latest) and latest.id != asked.checkout?.id)
        or (now.standing() == :ready and asked.standing() != :ready))
  }
}

// Whoever was checking or "Ready" is just as she was, unless the question was about her and that
// very checkout. If she's "Ready", she also has to have been so when it was asked.
spec fn spares_the_unmentioned(before: Party, after: Party, asked: Paddler) -> Bool {
  every was in before.paddlers {
    was.standing() is :not_checked | :not_yet(_)
      or (any now in after.paddlers { identical(now, was) })
      or (was.id == asked.id
        and was.checkout?.id == asked.checkout?.id
        and (was.standing() != :ready or asked.standing() == :ready))
  }
}

// The last paddler stays.
pub fn Party.remove(edit self, asked: Paddler) {
  claim spares_the_unmentioned(old self, self, asked)
  claim fails == (old self).has_outdated(asked) and if fails { identical(self, old self) }
  claim if succeeds and old @paddlers.size > 1 {
    every paddler in @paddlers { paddler.id != asked.id }
  }

  claim every was in old @paddlers {
    was.id == asked.id or any now in @paddlers { identical(now, was) }
  }

  claim if succeeds and old @whose_turn().id == asked.id {
    @turn == 0
  } else {
    @whose_turn().id == old @whose_turn().id
  }

  at = @vet_question(asked) else return
  if @paddlers.size == 1 { return }
  _ = @paddlers.remove(at)
  if at == @turn { @turn = 0 } else if at < @turn { @turn -= 1 }
}

pub fn Party.clear_logbook(edit self, asked: Paddler) {
  claim leaves_the_others(old self, self, asked.id)
  claim spares_the_unmentioned(old self, self, asked)
  claim fails == (old self).has_outdated(asked) and if fails { identical(self, old self) }
  claim every paddler in @paddlers {
    if succeeds and paddler.id == asked.id {
      paddler.book.entries.is_empty() and paddler.standing() == :not_checked
    }
  }

  at = @vet_question(asked) else return
  @paddlers[at].book = Logbook {}
  @paddlers[at].checkout = none
  @paddlers[at].times_cleared += 1
}

pub fn Party.begin_checkout(edit self, asked: Paddler, seed: Int) {
  claim leaves_the_others(old self, self, asked.id)
  claim spares_the_unmentioned(old self, self, asked)
  claim fails == (old self).has_outdated(asked) and if fails { identical(self, old self) }
  claim every at, was in old @paddlers {
    if succeeds and was.id == asked.id {
      @paddlers[at].standing() == :checking(0) and identical(@paddlers[at].book, was.book)
    }
  }

  at = @vet_question(asked) else return
  @paddlers[at].checkout = Checkout(@next_id, seed)
  @paddlers[at].checkouts_begun += 1
  @next_id += 1
}

pub fn Party.give_up(edit self, asked: Paddler) {
  claim leaves_the_others(old self, self, asked.id)
  claim spares_the_unmentioned(old self, self, asked)
  claim fails == (old self).has_outdated(asked) and if fails { identical(self, old self) }
  claim every at, was in old @paddlers {
    if succeeds and was.id == asked.id and was.standing() is :checking(_) {
      @paddlers[at].standing() == :not_yet(:gave_up)
    }
  }

  at = @vet_question(asked) else return
  if edit @paddlers[at].checkout is some(latest) { latest.give_up() }
}
