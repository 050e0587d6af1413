stet 55 sha384:26ddffcae810c9e652173bd82c143449b901fbec22662ef3d37be99e9c436ea6b13803723d2f2c6d0cbd96cded67af8a

// All that this program may access. If its code needs more, stet check says what to add.
limits src/main.stet
  // The notice goes beside the ranking's file, wherever that is, and a limit can't name the folder
  // that an argument is in. A claim in main.stet says which functions may write.
  may edit args, /

  // Starting afresh would get round the claims that a fixed order is kept.
  only src/main may use src/app.App.new
  only src/app may use src/worksheet.Worksheet.new
