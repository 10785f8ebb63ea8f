stet 55 sha384:26ddffcae810c9e652173bd82c143449b901fbec22662ef3d37be99e9c436ea6b13803723d2f2c6d0cbd96cded67af8a

// All that this program may access. If its code needs more, stet check says what to add.
limits src/main.stet
  // A survey may name any file. `args, config` would check each path against all the earlier ones,
  // which takes minutes for a year's records. So src/scenes/opened_files.tests checks that no other
  // file is opened.
  may read anything
  only src/record, src/survey may use files

  // With no opt-out, what's in a record can't choose a path.
  nobody may use other opt-outs

foreign src/legacy sandboxed
