// Carries out the requests that change the records, and decides who may make each.
part commands/specs

import ./names { Name }
import ./permissions { Permission, PermissionId, Stage, Stamp }
import ./protocol { Command }
import ./refusal { Refusal }
import ./sessions { SessionId, Sessions }
import ./staff { Caller, Role }
import ./state { has_open_dispute, State }

// What a command has to know besides the records.
pub data Context {
  caller: Caller,
  session: SessionId,
  sessions: Sessions,
  now: Moment,
  new_id: PermissionId,
}

// How a command ended, if it wasn't refused. It's `too_late` if a station has confirmed a cut whose
// blank was recorded as destroyed. That reads as a refusal, but `run` returns it and doesn't fail,
// so that the dispute is saved before the reply is sent.
pub type Outcome = done | issued(PermissionId) | too_late(PermissionId)

pub fn Outcome.reply(self) -> Text {
  claim if self is :too_late(_) { result == "ERR destroyed" } else { result.starts_with("OK") }

  match self {
    :done => "OK"
    :issued(id) => "OK {id}"
    :too_late(_) => "ERR destroyed"
  }
}

table may_run(command: Command, role: Role) -> Bool {
  :allow(_, _)       | :locksmith => true
  :register(_, _, _) | :locksmith => true
  :unregister(_)     | :locksmith => true
  :destroy(_)        | :locksmith => true
  :dismiss(_)        | :locksmith => true
  :correct(_, _)     | :locksmith => true
  :request(_, _)     | :station   => true
  :start(_)          | :station   => true
  :abort(_)          | :station   => true
  :confirm(_)        | _          => true
  :cancel(_)         | _          => true
  _                  | _          => false
}

// The claims under "Every command" hold of each one, and the rest of what's promised of a command
// is under the heading that names it. The store's rules, in state/rules.stet, hold too.
pub fn run(edit state: State, command: Command, context: Context) -> Outcome {
  spec is_station = context.caller.role is :station
  spec is_locksmith = context.caller.role is :locksmith
  spec is_too_late =
    is_station and command is :confirm(cut) and stage_of(old state, cut) is some(:destroyed(_, _))

  // ## Every command

  // A command that succeeds is answered with OK, unless it's a confirmation that's too late.
  claim if succeeds { (result is :too_late(_)) == is_too_late }

  // A command that gets OK has been carried out.
  claim if succeeds and not is_too_late and subject_of(command, context) is some(id) {
    is_carried_out(command, state, id)
  }

  // It touches no other permission, and a step that it records has the caller's name and the time.
  claim every id: PermissionId {
    state.permissions.row(id) == (old state).permissions.row(id)
      or (subject_of(command, context) == id
        and state.permissions.row(id) is some(permission)
        and are_new_steps_signed((old state).permissions.row(id), permission, context))
  }

  // A refusal changes nothing, and gives a true reason, since a station acts on it.
  claim if fails { identical(state, old state) }
  claim if fails Refusal(reason) and (old state).is_valid() {
    is_true_reason(reason, old state, command, context)
  }

  // Nothing that a locksmith sends changes a cut that's under way.
  claim every id: PermissionId {
    if is_locksmith
        and stage_of(old state, id) is some(:started(_, session))
        and not context.sessions.has_ended(session) {
      state.permissions.row(id) == (old state).permissions.row(id)
    }
  }

  // ## Allowances: ALLOW

  // A locksmith can set an allowance to anything that covers what already counts.
  claim if command is :allow(name, allowance) and (old state).is_valid() {
    succeeds == (is_locksmith and (old state).counted(name) <= allowance)
      and (fails or allowance_of(state, name) == allowance)
  }

  // No command puts a customer over their allowance, miscounts their copies or removes them. The
  // store's rules are proved from these, and `cases` spares the prover a long search.
  claim if (old state).are_customers_valid() { state.are_customers_valid() } by { cases command }
  claim every name: Name {
    if (old state).customers.row(name) is not none { state.customers.row(name) is not none }
  }

  // Nothing but a locksmith's ALLOW for that very customer changes an allowance.
  claim every name: Name {
    allowance_of(state, name) == allowance_of(old state, name)
      or (is_locksmith and command is :allow(named, _) and named == name)
  }

  // ## Registered keys: REGISTER and UNREGISTER

  // A locksmith can register a key that's nobody else's, with any limit that covers what counts.
  claim if command is :register(key, name, limit) {
    succeeds
      == (is_locksmith
        and (old state).customers.row(name) is not none
        and not is_anothers(old state, key, name)
        and (old state).counted_for_key(key) <= limit)
  }

  // The key then has that owner and limit, and is signed anew only if one of those has changed.
  claim if command is :register(key, name, limit) and succeeds {
    state.registrations.row(key) is some(later)
      and later.owner == name
      and later.limit == limit
      and if (old state).registrations.row(key) is some(earlier) and earlier.limit == limit {
        later == earlier
      } else {
        is_signed(later.registered, context)
      }
  }

  // A locksmith can unregister any key that's registered.
  claim if command is :unregister(key) {
    succeeds == (is_locksmith and (old state).registrations.row(key) is not none)
      and (fails or state.registrations.row(key) is none)
  }

  // Nothing but a locksmith's command for that very key changes its owner or its limit.
  claim every key: Name {
    state.registrations.row(key) == (old state).registrations.row(key)
      or (is_locksmith and command is :register(named, _, _) | :unregister(named) and named == key)
  }

  // No command puts a key over its limit.
  claim if (old state).are_keys_valid() { state.are_keys_valid() }

  // Nobody gets to cut a key that's registered to someone else: no command adds a permission for
  // one, or takes such a permission from unused to anything but canceled.
  claim every id: PermissionId {
    if is_for_anothers_key(state, id) and stage_of(old state, id) is none | some(:unused) {
      stage_of(old state, id) is some(:unused)
        and stage_of(state, id) is some(:unused | :canceled(_))
    }
  }

  // ## Permissions: REQUEST, CANCEL and START

  // A station gets a permission exactly when the customer has a copy left, and the key is either
  // theirs with room in its limit, or unregistered while they own no registered key. A copy that a
  // disputed cut would need isn't left.
  claim if command is :request(name, key) and (old state).is_valid() {
    succeeds
      == (is_station
        and (old state).counted(name) < allowance_of(old state, name)
        and not is_anothers(old state, key, name)
        and not may_be_misspelled(old state, key, name)
        and not is_key_full(old state, key)
        and not is_full_with_disputes(old state, name, key))
  }

  // That permission is new, and is recorded against the customer and the key that were named.
  claim if command is :request(name, key) and succeeds {
    (old state).permissions.row(context.new_id) is none
      and state.permissions.row(context.new_id)?.customer == name
      and state.permissions.row(context.new_id)?.key == key
      and state.permissions.row(context.new_id) is some(issued)
      and issued.correction is none
      and stage_of(state, context.new_id) is some(:unused)
  }

  // Whatever adds a permission leaves room for every disputed cut to turn out to be a key, both in
  // the allowance and in the key's limit.
  claim every id: PermissionId {
    if (old state).is_valid()
        and (old state).permissions.row(id) is none
        and state.permissions.row(id) is some(added) {
      state.counted(added.customer) + (old state).disputed(added.customer)
          <= allowance_of(state, added.customer)
        and if state.registrations.row(added.key) is some(registration) {
          state.counted_for_key(added.key) + (old state).disputed_for_key(added.key)
            <= registration.limit
        }
    }
  }

  // Either role can cancel a permission, unless it has started a cut.
  claim if command is :cancel(id) {
    succeeds == (stage_of(old state, id) is some(:unused | :canceled(_)))
  }

  // A station may start a cut exactly when the permission is unused, its key is nobody else's and
  // it hasn't been moved off a registered key that was asked for. That uses it up.
  claim if command is :start(id) {
    succeeds
        == (is_station
          and stage_of(old state, id) is some(:unused)
          and not is_for_anothers_key(old state, id)
          and not is_moved_off_registered_key(old state, id))
      and (fails or stage_of(state, id) is some(:started(_, _)))
  }

  // ## Spoiled blanks: ABORT and DESTROY

  // Only its own station gives up on a cut, and always can while it's unresolved.
  claim if command is :abort(id) {
    succeeds
      == (is_own_cut(stage_of(old state, id), context.caller)
        and stage_of(old state, id) is some(:started(_, _) | :aborted(_)))
  }

  // A cut stops counting only when it's interrupted and a locksmith destroys that very blank.
  claim every id: PermissionId {
    if may_have_made_a_key(stage_of(old state, id))
        and not may_have_made_a_key(stage_of(state, id)) {
      command == :destroy(id)
        and is_locksmith
        and is_interrupted(stage_of(old state, id), context.sessions)
    }
  }

  // A locksmith can always do that.
  claim if command is :destroy(id)
      and is_locksmith
      and is_interrupted(stage_of(old state, id), context.sessions) {
    succeeds and stage_of(state, id) is some(:destroyed(_, _))
  }

  // ## Finished keys: CONFIRM

  // A station's confirmation is heard exactly when the cut is its own.
  claim if command is :confirm(id) and is_station {
    succeeds == is_own_cut(stage_of(old state, id), context.caller)
  }

  // A locksmith can confirm a cut exactly when it's interrupted, is already finished, or was
  // destroyed and there's a copy left, both for its customer and of its key.
  claim if command is :confirm(id) and is_locksmith and (old state).is_valid() {
    succeeds
      == (is_interrupted(stage_of(old state, id), context.sessions)
        or stage_of(old state, id) is some(:finished(_, _))
        or (stage_of(old state, id) is some(:destroyed(_, _))
          and has_copy_left(old state, id)
          and not is_for_full_key(old state, id)))
  }

  // ## Disputes: a CONFIRM that's too late, and DISMISS

  // No confirmation gets ERR destroyed by failing, since its dispute then wouldn't be saved.
  claim if fails Refusal(:destroyed) { command is :abort(_) }

  // One that's too late leaves its cut disputed, unless that was dismissed before. The cut stays
  // destroyed, and no customer's figures change.
  claim if succeeds and is_too_late and command is :confirm(id) {
    (has_open_dispute(state.permissions.row(id)) or dismissal_of(old state, id) is not none)
      and stage_of(state, id) == stage_of(old state, id)
      and every name: Name { state.customers.row(name) == (old state).customers.row(name) }
  }

  // Nothing else records a dispute, and nothing but a locksmith's DISMISS records a dismissal.
  claim every id: PermissionId {
    (dispute_of(state, id) == dispute_of(old state, id)
        or (is_too_late and command == :confirm(id)))
      and (dismissal_of(state, id) == dismissal_of(old state, id)
        or (is_locksmith and command == :dismiss(id)))
  }

  // A key that may exist isn't forgotten: a cut stays disputed until a locksmith dismisses or
  // confirms that very cut.
  claim every id: PermissionId {
    if has_open_dispute((old state).permissions.row(id))
        and not has_open_dispute(state.permissions.row(id)) {
      is_locksmith and (command == :dismiss(id) or command == :confirm(id))
    }
  }

  // A locksmith can dismiss exactly those cuts that were disputed, and aren't finished.
  claim if command is :dismiss(id) { succeeds == (is_locksmith and was_disputed(old state, id)) }

  // ## Corrections: CORRECT

  // A locksmith can name the key that a permission already has. They can name another exactly when
  // it's registered to the same customer and has any room that's needed, and no cut is under way.
  claim if command is :correct(id, key) {
    succeeds
      == (is_locksmith
        and (old state).permissions.row(id) is some(earlier)
        and (earlier.key == key
          or ((old state).registrations.row(key)?.owner == earlier.customer
            and not (holds_a_copy(earlier.stage) and is_key_full(old state, key))
            and (earlier.stage is not :started(_, _)
              or is_interrupted(earlier.stage, context.sessions)))))
  }

  // Nothing but a locksmith's CORRECT of that very permission changes its key. That signs the
  // record anew, and nothing else touches its correction. The name that was asked for is never
  // lost.
  claim every id: PermissionId {
    if (old state).permissions.row(id) is some(earlier) {
      state.permissions.row(id) is some(later)
        and name_asked_for(later) == name_asked_for(earlier)
        and if later.key == earlier.key {
          later.correction == earlier.correction
        } else {
          is_locksmith
            and command == :correct(id, later.key)
            and later.correction is some(correction)
            and is_signed(correction.corrected, context)
        }
    }
  }

  // A correction changes no customer's balance.
  claim if command is :correct(_, _) {
    every name: Name { state.customers.row(name) == (old state).customers.row(name) }
  }

  // Nor does it change its permission's status, customer or steps.
  claim if command is :correct(id, _) and (old state).permissions.row(id) is some(earlier) {
    state.permissions.row(id) is some(later)
      and later.status(context.sessions) == earlier.status(context.sessions)
      and later.customer == earlier.customer
      and later.issued == earlier.issued
      and later.stage == earlier.stage
      and later.overruled_destruction == earlier.overruled_destruction
      and later.dispute == earlier.dispute
      and later.dismissal == earlier.dismissal
  }

  // ## The code

  if not may_run(command, context.caller.role) { fail Refusal.forbidden }

  stamp = Stamp { by: context.caller.name, at: context.now }
  match command {
    :allow(customer, allowance) => state.set_allowance(customer, allowance)
    :register(key, customer, limit) => state.register(key, customer, limit, stamp)
    :unregister(key) => state.unregister(key)
    :request(customer, key) => {
      state.issue(context.new_id, customer, key, stamp)
      return :issued(context.new_id)
    }
    :cancel(id) => state.cancel(id, stamp)
    :start(id) => state.start(id, stamp, context.session)
    :confirm(id) if context.caller.role is :locksmith => {
      state.confirm_as_locksmith(id, stamp, context.sessions)
    }
    :confirm(id) => {
      state.confirm(id, stamp)
      if state.permission(id).stage is :destroyed(_, _) { return :too_late(id) }
    }
    :abort(id) => state.abort(id, stamp.by)
    :destroy(id) => state.destroy(id, stamp, context.sessions)
    :dismiss(id) => state.dismiss(id, stamp)
    :correct(id, key) => state.correct(id, key, stamp, context.sessions)
  }

  :done
}
