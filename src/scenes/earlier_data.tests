// What earlier builds left on disk, in hex. A shutdown leaves a snapshot, and a kill leaves a log
// of commands after the last snapshot.
import codec
import server/scenarios { send_sigterm }

// What a build needs in order to start on the commands that another one logged.
pub const new_rules: List<Text> = ["DATA_NEW_RULES=1"]

fn from_hex(lines: Str) -> List<u8> {
  codec.from_hex(lines.replace("\n", "")) else panic("that's hex")
}

// Stops the server, and gives it the files of an earlier build.
pub fn replace_data(saved: Str) {
  send_sigterm()
  scenarios.write_file("data/state_machine.0", from_hex(unused_file))
  scenarios.write_file("data/state_machine.1", from_hex(saved))
}

// The library has two files, and uses one at a time. This is the other.
const unused_file = """
  0a2d2d2d2d2d2d2d2d2d2d2d2d2d2d2d2d2d2d2d2d2d2d2d2d2d2d2d2d2d2d2d2d2d2d2d2d2d2d2d2d2d2d2d2d2d2d2d
  2d2d2d2d2d2d2d2d2d2d2d2d2d2d2d0a
  """

// What a build without src/snapshot.stet left after a shutdown, with the mine as one value.
pub const whole_snapshot = """
  0a0a0a0a0a0a0a0a0a0a0a0a0a0a0a0a0a0a0a0a0a0a0a0a0a0a0a0a0a0a0a0a0a0a0a0a0a0a0a0a0a0a0a0a0a0a0a33
  3230303033323238202332203235350a0a3235383936383934332030205382fac6d7ec62446c68313019102762456e6f
  72746884963153db5fe9abed19606d644161c097174162c12bbb4864696c7574696f6e82d136a3671aa08601195e0164
  82bf98f2d6436c6f75427431831732d136ad42c1502d83c5023f74d1d6034161446c6831301930751eeb6e83bf7a6406
  82bf98f2d642626f426331831732d136ad42c1553e82d136baa639cf074673757276657939cf071e117083bf7a64060a
  0a323138343231333439362031200a
  """

// What a build without numbered closures left after a shutdown. It was sent MODEL lh10 10.4, STOPE
// east 100 350, the points c, a and b, a report of one bucket, CLOSE east b dilution, and then
// CLOSE east c hung up.
pub const snapshot_before_closure_numbers = """
  0a0a0a0a0a0a0a0a0a0a0a0a0a0a0a0a0a0a0a0a0a0a0a0a0a0a0a0a0a0a0a0a0a0a0a0a0a0a0a0a0a0a0a0a0a0a3239
  3334323736383036202332203232310a0a3130353734323836323220302052c2d1d6446c68313019a028c23f744163c1
  2bbb4768756e67207570c23f744161c09717c23f744162c12bbb4864696c7574696f6ec2501d82bf98f2d6436c6f7542
  7431831732d136ad42c1502d83c5023f74d1d6014162446c68313019a0281ec4d4f34f7b6406c36b74446561737482d1
  36a3671aa08601195e0119a0280a0a323138343231333439362031200a
  """

// What that build added before it was killed. It refused the lines with a star.
//
//     CLOSE east a survey          REPORT t3 east b lh10 2        CLOSE east z nowhere *
//     REPORT t2 east a lh10 1 *    REVISE east 200 100            STOPE west 1 0
//     REOPEN east b                REVISE east 5 0 *              POINT west a
//     REOPEN east b                CORRECT c1 east -0.4 survey
//     MODEL lh10 12.5              CLOSE east c bad ground
pub const log_before_closure_numbers = """
  0a333531363139343737392032323120546275696c64235d53f080f540900a0a33383234363230333736203232312043
  82c60debd982ad42bf981e4f05f44f7b640643737565c3e81c44656173744161467375727665790a0a33333231323033
  343620333039204682c60debd982ad42bf981ea207f44f7b6406436c6f75c3502d427432446561737483c5023f74d1d6
  014161446c6831300a0a3335353435353730363820333734204382c60debd982ad42bf981eaa09f44f7b640643737565
  c2c9b9446561737441620a0a3130323130343838343120343234204382c60debd982ad42bf981e8c0bf44f7b64064373
  7565c2c9b9446561737441620a0a3130313838373532373520343734204382c60debd982ad42bf981ecd0df44f7b6406
  43657665c22102446c68313019d4300a0a3339323333303934353520353235204382c60debd982ad42bf981e840ff44f
  7b6406436c6f75c3502d427433446561737483c5023f74d1d6024162446c6831300a0a32353131303333393232203539
  31204382c60debd982ad42bf981e8410f44f7b640643657665c2332c446561737482d136a3671a400d0318640a0a3839
  3434383739363020363530204682c60debd982ad42bf981ec411f44f7b640643657665c2332c446561737482d136a367
  198813000a0a33383736363030333320373036204382c60debd982ad42bf981eec12f44f7b640642626fc3128f426331
  446561737482d136baa6398f01467375727665790a0a3137303838323735363720373730204382c60debd982ad42bf98
  1e2014f44f7b64064373616dc3e81c446561737441634a6261642067726f756e640a0a33303230333131343233203833
  31204682c60debd982ad42bf981e4b15f44f7b64064373616dc3e81c4465617374417a476e6f77686572650a0a343036
  3831363335303720383839204382c60debd982ad42bf981e3316f44f7b640643657665c2f222447765737482d136a367
  19e803000a0a3232373435313239333120393436204382c60debd982ad42bf981ef716f44f7b640643657665c2f54b44
  7765737441610a
  """

// What a build without plans left after a shutdown. It was sent MODEL m1 lh10 10.4, STOPE east 100
// 350, the points c and a, reports of 3 buckets from a and 1 from c, a correction of -1.6 t, and
// then sue's CLOSE east c hung up.
pub const snapshot_before_plans = """
  0a0a0a0a0a0a0a0a0a0a0a0a0a0a0a0a0a0a0a0a0a0a0a0a0a0a0a0a0a0a0a0a0a0a0a0a0a0a0a0a0a0a0a0a0a0a3234
  3331383232303930202332203335330a0a3336303732323833313720302052c2d1d6446c68313019a028c2d6ec83df30
  bf98f2d6446c68313043657665426d3119a028c23f744163c09717c23f744161c09717c1888f84766b3f74bf98baa601
  4163437375654768756e67207570c140d401c2501d82bf98f2d6436c6f75427431831732d136ad42c1502d83c5023f74
  d1d6034161446c68313019e0791e428d4fca7b6406c2501d82bf98f2d6436c6f75427432831732d136ad42c1502d83c5
  023f74d1d6014163446c68313019a0281e128e4fca7b6406c2501d82bf98f2d642626f426331831732d136ad42c1553e
  82d136baa6393f0646737572766579393f061ed18e4fca7b6406c36b74446561737482d136a3671aa08601195e011940
  9c0a0a323138343231333439362031200a
  """

// What that build added before it was killed: a report of 1 bucket from a, a correction of +2 t,
// and sue's CLOSE east c check 1, and so on up to check 11.
pub const log_before_plans = """
  0a333639383531383939372033353320546275696c6405d2d998105656c30a0a31353235303439373536203335332043
  82c60debd982ad42bf981e35b14fca7b6406436c6f75c1bf62c3502d427433446561737483c5023f74d1d6014161446c
  6831300a0a3330313839393438393820343533204382c60debd982ad42bf981e7cb34fca7b640642626fc1bf62c3128f
  426332446561737482d136baa619d007467375727665790a0a3136363738303438393420353231204382c60debd982ad
  42bf981e77b44fca7b640643737565c1bf62c3e81c4465617374416347636865636b20310a0a34303830333835353530
  20353832204382c60debd982ad42bf981e55b54fca7b640643737565c1bf62c3e81c4465617374416347636865636b20
  320a0a3137383334393332313120363433204382c60debd982ad42bf981e1fb64fca7b640643737565c1bf62c3e81c44
  65617374416347636865636b20330a0a31333334383833393920373034204382c60debd982ad42bf981e20b74fca7b64
  0643737565c1bf62c3e81c4465617374416347636865636b20340a0a3230343133333637353420373634204382c60deb
  d982ad42bf981efcb74fca7b640643737565c1bf62c3e81c4465617374416347636865636b20350a0a33343133333438
  35303420383235204382c60debd982ad42bf981ed2b84fca7b640643737565c1bf62c3e81c4465617374416347636865
  636b20360a0a3431363735383936303620383836204382c60debd982ad42bf981e97b94fca7b640643737565c1bf62c3
  e81c4465617374416347636865636b20370a0a3138343230323632383120393437204382c60debd982ad42bf981e2dba
  4fca7b640643737565c1bf62c3e81c4465617374416347636865636b20380a0a33313038313838373230203130303820
  4382c60debd982ad42bf981eefba4fca7b640643737565c1bf62c3e81c4465617374416347636865636b20390a0a3334
  32393733383137342031303730204382c60debd982ad42bf981e3abc4fca7b640643737565c1bf62c3e81c4465617374
  416348636865636b2031300a0a3335343234353031352031313333204382c60debd982ad42bf981e52bd4fca7b640643
  737565c1bf62c3e81c4465617374416348636865636b2031310a
  """

// What a build without strikes left after a shutdown. It was sent MODEL m1 lh10 10, STOPE east 100
// 350, POINT east a, PLAN p1 east a=50 and REPORT t1 east a lh10 3.
pub const snapshot_before_strikes = """
  0a0a0a0a0a0a0a0a0a0a0a0a0a0a0a0a0a0a0a0a0a0a0a0a0a0a0a0a0a0a0a0a0a0a0a0a0a0a0a0a0a0a0a0a0a0a3335
  3833393634393334202332203236340a0a3239393236363732393820302052c2d1d6446c683130191027c2d6ec83df30
  bf98f2d6446c68313043657665426d31191027c23f744161c09717c140d400c2d97082bf98f2d64365766542703183b9
  0dad42044fa102d1363f741950c341611edf52fd617c6406624161193075c2501d82bf98f2d6436c6f75427431831732
  d136ad42c1502d83c5023f74d1d6034161446c6831301930751eb854fd617c6406c36b74446561737482d136a3671aa0
  8601195e011930750a0a323138343231333439362031200a
  """

// What that build added before it was killed. It refused the line with a star.
//
//     REPORT t2 east a lh10 1      PLAN p2 east a=40          CORRECT c1 east point=a -5 light
//     REPORT t3 east a lh10 2 *    REPORT t3 east a lh10 2
pub const log_before_strikes = """
  0a323638353630373836352032363420546275696c64c9845a398a24a4770a0a31313530363631333837203236342043
  82c60debd982ad42bf981e956afe617c6406436c6f75c13603c3502d427432446561737483c5023f74d1d6014161446c
  6831300a0a3331353938373933353320333634204682c60debd982ad42bf981eb96cfe617c6406436c6f75c13603c350
  2d427433446561737483c5023f74d1d6024161446c6831300a0a37373238333736323720343333204382c60debd982ad
  42bf981e3b6efe617c640643657665c13603c3d9704270324465617374a102d1363f7419409c41610a0a313030353230
  3739373820343937204382c60debd982ad42bf981e736ffe617c6406436c6f75c13603c3502d427433446561737483c5
  023f74d1d6024161446c6831300a0a3333383634373335343620353636204382c60debd982ad42bf981e3670fe617c64
  0642626fc13603c3128f426331446561737483d1363f74baa63987134161456c696768740a
  """

// What a build without `maybe_corrected` left after a shutdown. It was sent MODEL m1 ten 10, STOPE
// h 100 0 and the points a and b, and then accepted all of these:
//
//     lou REPORT t1 h a ten 3    bo  CORRECT k1 h point=a -30 sent twice
//     lou REPORT t2 h a ten 3    ben STRIKE k1 h 2 sent twice
//                                bo  CORRECT k2 h +20 point=a missed
pub const snapshot_before_matches = """
  0a0a0a0a0a0a0a0a0a0a0a0a0a0a0a0a0a0a0a0a0a0a0a0a0a0a0a0a0a0a0a0a0a0a0a0a0a0a0a0a0a0a0a0a0a0a0a35
  3937313837313936202332203435370a0a3431333135303430363120302052c2d1d64374656e191027c2d6ec83df30bf
  98f2d64374656e43657665426d31191027c23f744161c09717c23f744162c09717c140d400c2501d82bf98f2d6436c6f
  75427431841732d136ad42d970c1502d83c5023f74d1d60341614374656e1930751e9acc0d887e640600c2501d82bf98
  f2d6436c6f75427432841732d136ad42d970c1502d83c5023f74d1d60341614374656e1930751e07ce0d887e640600c2
  501d82bf98f2d642626f426b31841732d136ad42d970c1553e83d1363f74baa6392f7541614a73656e74207477696365
  392f751e37cf0d887e640600c2501d82bf98f2d64362656e426b31841732d136ad42d970c2fbbb8a82766bbaa6024a73
  656e742074776963654161392f751ef1d00d887e640600c2501d82bf98f2d642626f426b32841732d136ad42d970c155
  3e83d1363f74baa619204ee04e706f696e743d61206d697373656419204e1e41d20d887e640600c36b74416882d136a3
  671aa086010019204e0a0a323138343231333439362031200a
  """

// What it left when it was sent the same, and then killed.
pub const log_before_matches = """
  0a0a0a0a0a0a0a0a0a0a0a0a0a0a0a0a0a0a0a0a0a0a0a0a0a0a0a0a0a0a0a0a0a0a0a0a0a0a0a0a0a0a0a0a0a0a0a33
  3137373235373535362023322039350a0a31303431373232353632203020520a0a323138343231333439362031200a0a
  3133373132333433303820393520546275696c6445fc39e76f2ab6ed0a0a32313330303133333039203935204382c60d
  ebd982ad42bf981e4a280e887e640643657665c19f5fc32102426d314374656e1910270a0a3335373639333231383520
  313830204382c60debd982ad42bf981e462b0e887e640643657665c19f5fc2f222416882d136a3671aa08601000a0a32
  32303533303131353820323338204382c60debd982ad42bf981eb02c0e887e640643657665c19f5fc2f54b416841610a
  0a3132363733343633363120323838204382c60debd982ad42bf981eb72d0e887e640643657665c19f5fc2f54b416841
  620a0a3132303539303537363120333338204382c60debd982ad42bf981e752e0e887e6406436c6f75c19f5fc3502d42
  7431416883c5023f74d1d60341614374656e0a0a3139313331393637393420343033204382c60debd982ad42bf981e61
  2f0e887e6406436c6f75c19f5fc3502d427432416883c5023f74d1d60341614374656e0a0a3237333831333231353220
  343638204382c60debd982ad42bf981e29310e887e640642626fc19f5fc3128f426b31416883d1363f74baa6392f7541
  614a73656e742074776963650a0a3231363533303030303520353431204382c60debd982ad42bf981e53320e887e6406
  4362656ec19f5fc3fbbb8a426b31416882766bbaa6024a73656e742074776963650a0a32393033313835383535203631
  30204382c60debd982ad42bf981e41330e887e640642626fc19f5fc3128f426b32416883d1363f74baa619204ee04e70
  6f696e743d61206d69737365640a
  """

// What a build with `maybe_corrected` left after a shutdown. It was sent the lines that
// come before the restart in fine_points.tests.
pub const snapshot_with_matches = """
  0a0a0a0a0a0a0a0a0a0a0a0a0a0a0a0a0a0a0a0a0a0a0a0a0a0a0a0a0a0a0a0a0a0a0a0a0a0a0a0a0a0a0a0a0a0a3338
  3936373533303030202332203739360a0a3138323031383233393620302052c2d1d64374656e191027c2d6ec83df30bf
  98f2d64374656e43657665426d31191027c23f744161c09717c23f744162c09717c1888f84766b3f74bf98baa6014161
  4373756543776574c140d401c2d97082bf98f2d64365766542703183b90dad42044f601e264a019a80640660c2d97082
  bf98f2d64365766542703283b90dad42044fa102d1363f7419307541621eb64e019a80640662416219fe74c2501d82bf
  98f2d6436d6178427431841732d136ad42d970c1502d83c5023f74d1d60241614374656e19204e1ee905019a80640600
  c2501d82bf98f2d6436c6f75427431841732d136ad42d970c1502d83c5023f74d1d60241614374656e19204e1e4f0e01
  9a80640600c2501d82bf98f2d642626f426b31841732d136ad42d970c2fbbb8a82766bbaa602447479706f4161391f4e
  1e3f14019a80640600c2501d82bf98f2d642626f426b32841732d136ad42d970c1553e83d1363f74baa6391f4ee04673
  7572766579391f4e1ee319019a80640600c2501d82bf98f2d6436c6f75427432841732d136ad42d970c1502d83c5023f
  74d1d60141624374656e1910271e7746019a80640600c2501d82bf98f2d6436c6f75427433841732d136ad42d970c150
  2d83c5023f74d1d60141624374656e1910271e004d019a80640601c2501d82bf98f2d6436c6f75427434841732d136ad
  42d970c1502d83c5023f74d1d60341624374656e1930751e5550019a80640602c2501d82bf98f2d642626f426b338417
  32d136ad42d970c2fbbb8a82766bbaa605447479706f4162390f271ec351019a80640600c2501d82bf98f2d642626f42
  6b34841732d136ad42d970c2fbbb8a82766bbaa606447479706f4162390f271e2d53019a80640600c2501d82bf98f2d6
  42626f426b35841732d136ad42d970c1553e83d1363f74baa638314162413f38311e545a019a80640600c36b74416782
  d136a3671aa086010019fe740a0a323138343231333439362031200a
  """

// What it left when it was sent the same, and then killed.
pub const log_with_matches = """
  0a0a0a0a0a0a0a0a0a0a0a0a0a0a0a0a0a0a0a0a0a0a0a0a0a0a0a0a0a0a0a0a0a0a0a0a0a0a0a0a0a0a0a0a0a0a0a33
  3137373235373535362023322039350a0a31303431373232353632203020520a0a323138343231333439362031200a0a
  33373439333537373420393520546275696c646c06607ff6d2501d0a0a31363935303633363930203935204382c60deb
  d982ad42bf981ecfdffbbba180640643657665c1f20cc32102426d314374656e1910270a0a3334383536353439333520
  313830204382c60debd982ad42bf981e5ee4fbbba180640643657665c1f20cc2f222416782d136a3671aa08601000a0a
  3136353535313532373620323339204382c60debd982ad42bf981e7ce6fbbba180640643657665c1f20cc2f54b416741
  610a0a3139383534373538303720323930204382c60debd982ad42bf981e01e8fbbba180640643657665c1f20cc2f54b
  416741620a0a36373831383132373620333431204382c60debd982ad42bf981e50e9fbbba1806406436d6178c1f20cc3
  502d427431416783c5023f74d1d60241614374656e0a0a34353438383432313520343036204382c60debd982ad42bf98
  1e66eafbbba1806406436c6f75c1f20cc3502d427431416783c5023f74d1d60241614374656e0a0a3130333136353535
  383220343731204382c60debd982ad42bf981e6debfbbba180640642626fc1f20cc3fbbb8a426b31416782766bbaa602
  447479706f0a0a3233363837323739333920353334204382c60debd982ad42bf981ea7ecfbbba180640642626fc1f20c
  c3128f426b32416783d1363f74baa6391f4ee0467375727665790a0a3230383237373739373220363033204682c60deb
  d982ad42bf981ea7edfbbba180640642626fc1f20cc3fbbb8a426b31416782766bbaa602447479706f0a0a3334393536
  373737363120363636204682c60debd982ad42bf981ea2eefbbba180640642626fc1f20cc3fbbb8a426b31416782766b
  baa601447479706f0a0a33333438333833323620373239204682c60debd982ad42bf981ed1effbbba1806406436d6178
  c1f20cc3fbbb8a427431416782766bbaa601447479706f0a0a3132393435363730333320373932204682c60debd982ad
  42bf981ed0f0fbbba180640642626fc1f20cc3fbbb8a426b33416782766bbaa604447479706f0a0a3339303439313735
  393420383535204682c60debd982ad42bf981ed1f1fbbba180640642626fc1f20cc3fbbb8a426b33416782766bbaa601
  447479706f0a0a3430373133373834333020393138204382c60debd982ad42bf981ee6f2fbbba1806406436c6f75c1f2
  0cc3502d427432416783c5023f74d1d60141624374656e0a0a3534343634353020393834204382c60debd982ad42bf98
  1e12f4fbbba180640643657665c1f20cc3d9704270314167600a0a333233333032313331382031303334204382c60deb
  d982ad42bf981e17f5fbbba1806406436c6f75c1f20cc3502d427433416783c5023f74d1d60141624374656e0a0a3234
  36363630353333382031313031204382c60debd982ad42bf981eb9f6fbbba180640643657665c1f20cc3d97042703241
  67a102d1363f7419307541620a0a323838343837373038352031313635204382c60debd982ad42bf981e32f8fbbba180
  6406436c6f75c1f20cc3502d427434416783c5023f74d1d60341624374656e0a0a333532363537333437342031323332
  204382c60debd982ad42bf981e4ef9fbbba180640642626fc1f20cc3fbbb8a426b33416782766bbaa605447479706f0a
  0a39373630383734342031323936204382c60debd982ad42bf981e4ffafbbba180640642626fc1f20cc3fbbb8a426b34
  416782766bbaa606447479706f0a0a323534353537373233352031333538204382c60debd982ad42bf981e04fdfbbba1
  80640643737565c1f20cc3e81c41674161437765740a0a3733313132323938312031343134204382c60debd982ad42bf
  981e28fefbbba180640643737565c1f20cc3e81c41674161437765740a0a323835363739343233332031343639204382
  c60debd982ad42bf981e2efffbbba180640642626fc1f20cc3128f426b35416783d1363f74baa638314162413f0a
  """
