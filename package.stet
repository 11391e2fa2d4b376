stet 55 sha384:26ddffcae810c9e652173bd82c143449b901fbec22662ef3d37be99e9c436ea6b13803723d2f2c6d0cbd96cded67af8a

// All that this program may access. If its code needs more, stet check says what to add.
limits src/main.stet
  may run anything
  only src/worker may use programs
  may edit $1

// A sandbox can only be granted a folder, and would create a mistyped queue name as one. Running in
// the program itself also means that no punch outlives a worker that is killed.
foreign src/holes trusted

// This changes the program's own standard input.
foreign src/input trusted

// This looks at the program's own standard output and error.
foreign src/output trusted
