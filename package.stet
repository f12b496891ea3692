stet 55 sha384:26ddffcae810c9e652173bd82c143449b901fbec22662ef3d37be99e9c436ea6b13803723d2f2c6d0cbd96cded67af8a

// All that this program may access. The build refuses any code that could write to a file.
limits src/main.stet
  // With `may read args`, the runtime's check of each path takes minutes on a very deep tree, which
  // any user of the disk could make. The walk follows no link, so it stays in its folder anyway.
  may read anything
  only src/main, src/scan may use files
