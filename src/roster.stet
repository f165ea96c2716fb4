// Where each of a session's clients stands with the test's `finish`. A client only moves like this,
// until it leaves:
//
//     joins -> unread -> read <-> busy <-> stuck

pub type Standing =
  | unread  // It has never been read to its end after `finish`.
  | read    // It has been, and has nothing in hand. A client that has left counts as read too.
  | busy    // It has been read, but has more input or output in hand.
  | stuck   // It has been read, but has had no room for an answer.

// Once it's out of time, `finish` only waits for the clients that are already stuck.
type Phase = running | finishing | out_of_time

pub type Roster {
  phase: Phase = :running,
  // The clients that `finish` waits for. This is frozen so that a call doesn't copy it.
  pub readonly awaited: Frozen<Map<Int, Standing>> = Frozen.of(Map<Int, Standing>()),
}
  claim every client: Int { @awaited.get(client) != Standing.read }

  // No client is busy or stuck before `finish`.
  claim if @phase is :running {
    every client: Int {
      if @awaited.has(client) { @awaited.get(client) == Standing.unread }
    }
  }

pub fn Roster.new() -> Roster { Roster {} }

pub fn Roster.standing(self, client: Int) -> Standing { @awaited.get(client) else :read }

pub fn Roster.is_finishing(self) -> Bool { @phase is not :running }

pub fn Roster.has_stuck_client(self) -> Bool { @awaited.any((_, standing) => standing is :stuck) }

// How many clients a report would count as faults now.
pub fn Roster.fault_count(self) -> Int {
  @awaited.count((_, standing) => standing is :unread | :stuck)
}

pub fn Roster.begin_finish(edit self) {
  claim identical(@awaited, old @awaited)

  @phase = :finishing
}

pub fn Roster.run_out_of_time(edit self) {
  claim identical(@awaited, old @awaited)

  @phase = :out_of_time
}

// The client now has this standing, and every other has the one that it had.
pub spec fn Roster.moves_only(self, before: Roster, client: Int, standing: Standing) -> Bool {
  every anyone: Int {
    @awaited.get(anyone)
      == if anyone != client {
        before.awaited.get(anyone)
      } else if standing is :read {
        none
      } else {
        some(standing)
      }
  }
}

pub fn Roster.join(edit self, client: Int) {
  claim @moves_only(old self, client, :unread)

  @put(client, :unread)
}

pub fn Roster.leave(edit self, client: Int) {
  claim @moves_only(old self, client, :read)

  @put(client, :read)
}

pub fn Roster.mark_read(edit self, client: Int) {
  require @is_finishing()
  claim @moves_only(old self, client, :read)

  @put(client, :read)
}

// For a client that has just been read, and carries on. That makes no client a fault.
pub fn Roster.mark_busy(edit self, client: Int) {
  require @is_finishing(), @standing(client) is :read
  claim @moves_only(old self, client, :busy)

  @put(client, :busy)
}

// A client that's still unread stays so, and is a fault already.
pub fn Roster.mark_stuck(edit self, client: Int) {
  claim if (old self).standing(client) is :busy and @phase is :finishing {
    @moves_only(old self, client, :stuck)
  } else {
    identical(self, old self)
  }

  if @standing(client) is :busy and @phase is :finishing { @put(client, :stuck) }
}

// For a client that was stuck, and has no answer left to write.
pub fn Roster.mark_unstuck(edit self, client: Int) {
  require @standing(client) is :stuck
  claim @moves_only(old self, client, :busy)

  @put(client, :busy)
}

fn Roster.put(edit self, client: Int, standing: Standing) {
  proved require @is_finishing() or standing is :unread | :read
  claim @moves_only(old self, client, standing)

  if standing is not :read {
    _ = @awaited.edit_value(clients => clients.put(client, standing))
  } else if @awaited.has(client) {
    _ = @awaited.edit_value(clients => clients.swap_remove(client))
  }
}
