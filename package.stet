stet 55 sha384:26ddffcae810c9e652173bd82c143449b901fbec22662ef3d37be99e9c436ea6b13803723d2f2c6d0cbd96cded67af8a

// All that this program may access. If its code needs more, stet check says what to add.
limits src/main.stet
  may run nothing
  // `--save` may name a file in any folder, and there's no way to list just the lock beside it.
  // Under any narrower limit, the runtime would check and make each rename on the thread that reads
  // the keys, even inside `cores.without_blocking`, so a slow rename would hold them up.
  may edit anything
  only src/save_file may use files
  // term_ui's clock, `elapsed`, stands still while the game is suspended. That time has to count as
  // a pause between two digits, so the game uses `Clock.monotonic`.
  only deps/extra.term_ui may use extra/term_ui.elapsed

// This script writes a file to say that it was skipped.
limits test/slow_disk.stet
  only test/slow_disk may use files
