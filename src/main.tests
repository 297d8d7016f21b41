// Two simulated machines that run the real main. The tests that use them are in scenes/, which has
// a file for each subject.
import server/scenarios

// Yana and puka differ by one letter, and puka was read from the other strand. Wira has nothing
// that yana lacks.
pub fn with_tool(scene: fn()) {
  files: [(Str, [u8])] = [
    ("yana.fa", ">1\nGATTACAG\n>2\ngatt\nacag\n>3\nTTACAGNNNNN\n"),
    ("field/puka.fq", "@1\nCTCTAATC\n+\nIIIIIIII\n@2\nCTCTA\n+\nIIIII\n"),
    ("wira.fasta", ">1\nGATTAC\n"),
  ]
  scenarios.run(main, autostart: false, files: files, scene)
}

pub const saved_list = """
  # yana: 5 markers
  yana\tACAGG\t1
  yana\tATTAC\t1
  yana\tCAGGC\t1
  yana\tCTGTA\t1
  yana\tTGTAA\t1
  # puka: 3 markers
  puka\tATTAG\t1
  puka\tCTCTA\t1
  puka\tTCTAA\t1
  # wira: no markers (it has no string of its own)

  """

pub fn with_list(scene: fn()) {
  files: [(Str, [u8])] = [("list.txt", saved_list), ("t1.fa", ">1\nGATTACAGGC\n")]
  scenarios.run(main, autostart: false, files: files, scene)
}
