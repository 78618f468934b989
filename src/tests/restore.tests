// README.md's steps for restoring a backup.
import server/scenarios { close, main_host, remove_file, send_sigterm, start, write_file }
import /src/main {
  finished_cut, interrupt, listing, log_in, lou_sends, reconnect, request, send, start_cut,
  with_shop,
}

with scenarios

// The simulated disk has nothing but the records.
fn saved_files() -> List<(Text, List<u8>)> {
  main_host().edit_disk(disk => disk.files.map((path, contents) => (copy path, copy contents)))
}

test "README.md's steps for a restore give back no copy that the backup has forgotten" {
  with_shop(3, () => {
    _ = finished_cut("front")
    unused = request("front")
    lou_sends(["ALLOW cy 2", "ALLOW bo 5"])
    send_sigterm()
    backup = saved_files()
    start([])
    reconnect()

    // After the backup, Cy gets a key and an interrupted cut, and Bo is stopped.
    _ = finished_cut("front", "cy")
    interrupt(start_cut("front", "cy"), :abort)
    expect send("lou", "ALLOW bo 0") == "OK"

    send_sigterm()
    for (path, _) in saved_files() { remove_file(path) }
    for (path, contents) in backup { write_file(path, contents) }
    start([`STATION_TOKENS={}`])
    for name in ["lou", "front"] { close(name) }
    log_in("lou")
    expect send("front", "LOGIN station test-token-for-front") == "ERR bad_token"
    expect send("lou", "HISTORY cy") == "OK 0 end"

    // Lou finds and cancels what's unused, repeats his ALLOW, and takes off Cy's two copies.
    expect listing("CUSTOMERS")[1..].filter(line => not line.contains(" unused=0 "))
      == ["ada allowance=3 finished=1 unresolved=0 unused=1 available=1"]
    expect listing("HISTORY ada").filter(line => line.contains(" unused "))
      == ["{unused} unused ada door issued=front"]
    lou_sends(["CANCEL {unused}", "ALLOW bo 0", "ALLOW cy 0"])

    send_sigterm()
    start(["STATION_TOKENS=front:test-token-for-front,back:test-token-for-back"])
    reconnect()
    for name in ["cy", "bo"] {
      expect send("front", "REQUEST {name} door") == "ERR allowance_full"
    }
  })
}
