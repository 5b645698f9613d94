stet 55 sha384:26ddffcae810c9e652173bd82c143449b901fbec22662ef3d37be99e9c436ea6b13803723d2f2c6d0cbd96cded67af8a

// All that this program may access. If its code needs more, stet check says what to add.
limits src/main.stet
  // An input that the user names may be a link to anywhere.
  may read anything
  // The terminal is only opened to lend it to a tester.
  may edit $1, $TMPDIR, /tmp, /dev/tty
  // The user supplies the simulator. Nothing in a shelf can choose a program.
  may run anything
  only src/command may use exec.any_program
