// README.md's steps for restoring a backup.
import server/scenarios { close, main_host, remove_file, send_sigterm, start, write_file }
import /src/main {
  finished_cut, interrupt, listing, log_in, lou_sends, reconnect, request, send, start_cut,
  with_shop,
}
import /src/model/harness { Server }
import /src/model/shop { Model, Permission }
import /src/model/steps { Customer, KeyName, paths_to_each_stage, Step }

// ## One restore, of the real files

// The simulated disk has nothing but the records.
fn saved_files() -> List<(Text, List<u8>)> {
  main_host().edit_disk(disk => disk.files.map((path, contents) => (copy path, copy contents)))
}

test "README.md's steps for a restore give back no copy that the backup has forgotten"
    with scenarios {
  with_shop(3, () => {
    _ = finished_cut("front")
    unused = request("front")
    lou_sends(["ALLOW cy 2", "ALLOW bo 5"])
    send_sigterm()
    backup = saved_files()
    start([])
    reconnect()

    // After the backup, Cy gets a key and an interrupted cut, and Bo is stopped.
    _ = finished_cut("front", "cy")
    interrupt(start_cut("front", "cy"), :abort)
    expect send("lou", "ALLOW bo 0") == "OK"

    send_sigterm()
    for (path, _) in saved_files() { remove_file(path) }
    for (path, contents) in backup { write_file(path, contents) }
    start([`STATION_TOKENS={}`])
    for name in ["lou", "front"] { close(name) }
    log_in("lou")
    expect send("front", "LOGIN station test-token-for-front") == "ERR bad_token"
    expect send("lou", "HISTORY cy") == "OK 0 end"

    // Lou finds and cancels what's unused, repeats his ALLOW, and takes off Cy's two copies.
    expect listing("CUSTOMERS")[1..].filter(line => not line.contains(" unused=0 "))
      == ["ada allowance=3 finished=1 unresolved=0 unused=1 available=1"]
    expect listing("HISTORY ada").filter(line => line.contains(" unused "))
      == ["{unused} unused ada door issued=front"]
    lou_sends(["CANCEL {unused}", "ALLOW bo 0", "ALLOW cy 0"])

    send_sigterm()
    start(["STATION_TOKENS=front:test-token-for-front,back:test-token-for-back"])
    reconnect()
    for name in ["cy", "bo"] {
      expect send("front", "REQUEST {name} door") == "ERR allowance_full"
    }
  })
}

// ## A rehearsal, for any history
// The model and the list of accepted commands stand for the shop's own notes.

// Returns the words of each line of a listing.
fn Server.rows(edit self, query: Str) -> List<List<Text>> {
  @send(:lou, query).lines()[1..].map(line => line.words().map(word => copy word))
}

// These three follow README.md's steps.

fn Server.cancel_unused(edit self) {
  for row in @rows("CUSTOMERS") {
    if row.has("unused=0") { continue }
    for record in @rows("HISTORY {row[0]}") {
      if record[1] == "unused" { expect @send(:lou, "CANCEL {record[0]}") == "OK" }
    }
  }
}

fn Server.send_again(edit self, accepted: [Text]) {
  for line in accepted {
    if line.cut(' ').0 is "REQUEST" | "START" | "ABORT" | "CANCEL" { continue }
    reply = @send(:lou, line)
    expect reply is "OK" | "ERR unknown_permission" | "ERR canceled" | "ERR not_disputed"
  }
}

fn Server.take_off_missing_copies(edit self, shop: Model) {
  var missing: List<Permission> = []
  for permission in shop.permissions {
    if permission.status is not "finished" | "cutting" | "interrupted" | "disputed" { continue }
    shown = @send(:lou, "SHOW {permission.id}")
    if shown.words().list() is ["ERR", _] | [_, _, "canceled" | "destroyed", ..] {
      missing.push(permission)
    }
  }

  for customer, allowance in shop.allowances {
    lowered = allowance - missing.count(permission => permission.customer == customer)
    least = what_counts(@send(:lou, "BALANCE {customer.name}"))
    expect @send(:lou, "ALLOW {customer.name} {max(lowered, least)}") == "OK"
  }

  for key, registration in shop.registrations {
    lowered = registration.limit - missing.count(permission => permission.key == key)
    least = what_counts(@send(:lou, "KEY {key.name}"))
    expect @send(:lou, "REGISTER {key.name} {registration.owner.name} {max(lowered, least)}")
      == "OK"
  }
}

fn what_counts(reply: Str) -> Int {
  ["finished", "unresolved", "unused"].sum(name => figure(reply, name) else panic("it was refused"))
}

// Returns one of the figures in a reply, or none if it's a refusal.
fn figure(reply: Str, name: Str) -> Int? { (try reply.cut_text(" {name}=").1).cut(' ').0.to_int() }

// A restore should cost the shop its unused permissions, and leave it the same copies to give out.
fn expect_restored(earlier: [Step], later: [Step]) {
  var server = Server(), shop = Model {}
  for step in earlier { expect server.apply(step) == shop.apply(step, server.now) }
  expect server.apply(:restart) == shop.apply(:restart, server.now)
  var restored = copy server

  var accepted: List<Text> = []
  for step in later {
    line = server.line_for(step)
    reply = server.apply(step)
    expect reply == shop.apply(step, server.now)
    if reply.starts_with("OK") { accepted.push(line) }
  }

  restored.cancel_unused()
  restored.send_again(accepted)
  restored.take_off_missing_copies(shop)

  for edit permission in shop.permissions {
    if permission.status == "unused" { permission.status = "canceled" }
    expect restored.send(:front, "START {permission.id}") != "OK"
  }

  for customer in Customer.all {
    balance = restored.send(:lou, "BALANCE {customer.name}")
    expect figure(balance, "available") == figure(shop.balance(customer), "available")
  }

  for key in KeyName.all {
    line = restored.send(:lou, "KEY {key.name}")
    expect line.cut_text(" limit=").0 == shop.key(key).cut_text(" limit=").0
    expect figure(line, "available") == figure(shop.key(key), "available")
  }
}

test "a restore frees no copy, wherever in a permission's life the backup was taken" {
  paths = paths_to_each_stage()
  var steps: List<Step> = [
    :allow(:lou, :ada, 3),
    :register(:lou, :door, :ada, 2),
    :request(:back, :ada, :door),
  ]
  steps.extend(paths[each(0..paths.size)])
  if each(false, true) {
    steps += [:register(:lou, :shed, :ada, 1), :correct(:lou, 0, :shed), :unregister(:lou, :door)]
  }

  if each(false, true) { steps.push(:allow(:lou, :ada, 1)) }
  backup_at = each(0..=steps.size)
  expect_restored(steps[..backup_at], steps[backup_at..])
}

test "a restore frees no copy, whatever came before and after" (
  earlier: List<Step>,
  later: List<Step>,
) {
  // Ada's one copy has gone to a second cut, and after the backup the first is disputed.
  opening: List<Step> = [
    :allow(:lou, :ada, 1),
    :register(:lou, :door, :ada, 1),
    :request(:front, :ada, :door),
    :present(:front, :start, 0),
    :restart,
    :present(:lou, :destroy, 0),
    :request(:front, :ada, :door),
    :present(:front, :start, 0),
  ]
  dispute: List<Step> = [:present(:front, :confirm, 1)]
  expect_restored(opening + earlier, dispute + later)
}
