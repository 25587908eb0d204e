{"name":"","markers":[{"pattern":"circle","at":{"x":350,"y":390},"reach":270,"angle":15},{"pattern":"grid","at":{"x":930,"y":260},"reach":200,"angle":338},{"pattern":"grid","at":{"x":930,"y":580},"reach":160,"angle":20},{"pattern":"grid","at":{"x":570,"y":620},"reach":90,"angle":0}],"shore":[{"x":10,"y":640},{"x":230,"y":730},{"x":480,"y":700},{"x":700,"y":770},{"x":950,"y":740},{"x":1190,"y":830}],"river":[{"x":560,"y":10},{"x":690,"y":190},{"x":650,"y":400},{"x":720,"y":590},{"x":680,"y":860}],"river_width":40,"bridges":4,"block_size":48,"crookedness":15,"seed":7}
streets 1681:adeb24a5, names 1681:cc86b21e, index 99:bfe9c051, lots 1700:c46d1472, bridges 4:fe59eb7b

{"name":"","markers":[{"pattern":"circle","at":{"x":600,"y":400},"reach":200,"angle":30},{"pattern":"grid","at":{"x":200,"y":520},"reach":190,"angle":25},{"pattern":"grid","at":{"x":1010,"y":480},"reach":190,"angle":340},{"pattern":"grid","at":{"x":600,"y":800},"reach":150,"angle":0}],"shore":[],"river":[{"x":10,"y":200},{"x":290,"y":210},{"x":400,"y":520},{"x":610,"y":650},{"x":810,"y":490},{"x":900,"y":200},{"x":1190,"y":130}],"river_width":48,"bridges":6,"block_size":48,"crookedness":35,"seed":12}
streets 1682:7b4f52fc, names 1682:e062095f, index 118:4b2a4261, lots 1396:49faed83, bridges 6:48f4e3ed

{"name":"","markers":[{"pattern":"circle","at":{"x":270,"y":560},"reach":230,"angle":40},{"pattern":"circle","at":{"x":590,"y":320},"reach":250,"angle":23},{"pattern":"circle","at":{"x":920,"y":520},"reach":260,"angle":31},{"pattern":"grid","at":{"x":570,"y":700},"reach":130,"angle":0}],"shore":[],"river":[],"river_width":40,"bridges":4,"block_size":44,"crookedness":0,"seed":3}
streets 1914:e271c307, names 1914:224a6129, index 109:5821631e, lots 1856:46e42356, bridges 0:e3b0c442

{"name":"","markers":[{"pattern":"circle","at":{"x":240,"y":230},"reach":130,"angle":10},{"pattern":"grid","at":{"x":740,"y":200},"reach":100,"angle":30},{"pattern":"grid","at":{"x":330,"y":680},"reach":110,"angle":345},{"pattern":"circle","at":{"x":880,"y":600},"reach":120,"angle":40}],"shore":[{"x":1060,"y":890},{"x":1020,"y":640},{"x":1090,"y":400},{"x":1000,"y":190},{"x":1030,"y":10}],"river":[{"x":10,"y":440},{"x":300,"y":470},{"x":560,"y":390},{"x":800,"y":420},{"x":1090,"y":380}],"river_width":26,"bridges":4,"block_size":42,"crookedness":70,"seed":21}
streets 1293:adadeaf6, names 1293:aec00450, index 96:4a7b7324, lots 708:4955bc8f, bridges 2:b683c572

{"name":"","markers":[{"pattern":"circle","at":{"x":396,"y":238},"reach":173,"angle":234},{"pattern":"grid","at":{"x":805,"y":257},"reach":222,"angle":272},{"pattern":"grid","at":{"x":775,"y":525},"reach":229,"angle":350},{"pattern":"circle","at":{"x":366,"y":506},"reach":201,"angle":121}],"shore":[{"x":134,"y":879},{"x":324,"y":860},{"x":506,"y":800},{"x":686,"y":735},{"x":878,"y":726},{"x":1052,"y":627}],"river":[{"x":477,"y":87},{"x":552,"y":266},{"x":551,"y":460},{"x":695,"y":624},{"x":622,"y":834}],"river_width":32,"bridges":4,"block_size":48,"crookedness":36,"seed":0}
streets 1658:2b2f51b7, names 1658:a5951690, index 108:53c53ed0, lots 1577:022a8bae, bridges 4:96b1f9c0

{"name":"","markers":[{"pattern":"circle","at":{"x":324,"y":392},"reach":245,"angle":40},{"pattern":"circle","at":{"x":689,"y":269},"reach":247,"angle":338},{"pattern":"grid","at":{"x":876,"y":508},"reach":203,"angle":238},{"pattern":"circle","at":{"x":511,"y":631},"reach":162,"angle":158}],"shore":[],"river":[{"x":36,"y":364},{"x":233,"y":343},{"x":420,"y":377},{"x":610,"y":393},{"x":782,"y":512},{"x":966,"y":565},{"x":1159,"y":560}],"river_width":30,"bridges":4,"block_size":48,"crookedness":29,"seed":1}
streets 1938:c9f4b40a, names 1938:679d48ac, index 120:d415aa1b, lots 1583:944aeecc, bridges 4:0b22e283

{"name":"","markers":[{"pattern":"circle","at":{"x":317,"y":290},"reach":174,"angle":59},{"pattern":"grid","at":{"x":725,"y":261},"reach":189,"angle":207},{"pattern":"grid","at":{"x":769,"y":528},"reach":169,"angle":275},{"pattern":"grid","at":{"x":362,"y":557},"reach":204,"angle":287}],"shore":[{"x":854,"y":791},{"x":913,"y":600},{"x":1069,"y":478},{"x":1165,"y":313}],"river":[],"river_width":49,"bridges":4,"block_size":48,"crookedness":49,"seed":2}
streets 1553:5ccc5ab7, names 1553:e00c0eef, index 88:f9e68df1, lots 1371:a0f6fd28, bridges 0:e3b0c442

{"name":"","markers":[{"pattern":"circle","at":{"x":701,"y":571},"reach":181,"angle":211},{"pattern":"grid","at":{"x":349,"y":433},"reach":222,"angle":71},{"pattern":"grid","at":{"x":559,"y":203},"reach":230,"angle":171},{"pattern":"grid","at":{"x":912,"y":340},"reach":224,"angle":190}],"shore":[{"x":65,"y":569},{"x":221,"y":682},{"x":406,"y":736},{"x":573,"y":827},{"x":779,"y":837}],"river":[],"river_width":46,"bridges":4,"block_size":48,"crookedness":20,"seed":3}
streets 1654:d29fcf4d, names 1654:6f5af721, index 85:dba32fee, lots 1827:d2111014, bridges 0:e3b0c442

{"name":"","markers":[{"pattern":"circle","at":{"x":633,"y":649},"reach":194,"angle":271},{"pattern":"grid","at":{"x":382,"y":436},"reach":225,"angle":54},{"pattern":"circle","at":{"x":705,"y":272},"reach":191,"angle":301},{"pattern":"grid","at":{"x":957,"y":484},"reach":174,"angle":231}],"shore":[{"x":216,"y":29},{"x":232,"y":223},{"x":201,"y":411},{"x":86,"y":586},{"x":90,"y":778}],"river":[{"x":1158,"y":575},{"x":984,"y":450},{"x":785,"y":501},{"x":609,"y":391},{"x":419,"y":373},{"x":217,"y":440},{"x":42,"y":329}],"river_width":51,"bridges":4,"block_size":48,"crookedness":0,"seed":4}
streets 1471:91770d2f, names 1471:bbfaf5af, index 101:c3b27188, lots 1390:ae2d7e35, bridges 4:b60da891

{"name":"","markers":[{"pattern":"circle","at":{"x":626,"y":284},"reach":201,"angle":233},{"pattern":"grid","at":{"x":806,"y":526},"reach":248,"angle":298},{"pattern":"grid","at":{"x":437,"y":644},"reach":243,"angle":182},{"pattern":"grid","at":{"x":257,"y":402},"reach":170,"angle":245}],"shore":[{"x":1149,"y":752},{"x":1093,"y":570},{"x":1045,"y":386},{"x":928,"y":216},{"x":885,"y":30}],"river":[{"x":45,"y":583},{"x":237,"y":571},{"x":425,"y":545},{"x":597,"y":436},{"x":780,"y":380},{"x":973,"y":377},{"x":1164,"y":365}],"river_width":48,"bridges":4,"block_size":48,"crookedness":42,"seed":5}
streets 1744:ca5735c0, names 1744:33f1d885, index 127:0678e950, lots 1605:91200a59, bridges 4:a5ed51e9

{"name":"","markers":[{"pattern":"circle","at":{"x":835,"y":260},"reach":233,"angle":357},{"pattern":"grid","at":{"x":766,"y":585},"reach":184,"angle":244},{"pattern":"grid","at":{"x":370,"y":383},"reach":230,"angle":221}],"shore":[{"x":72,"y":284},{"x":139,"y":470},{"x":232,"y":637},{"x":340,"y":793}],"river":[{"x":1093,"y":160},{"x":919,"y":243},{"x":722,"y":294},{"x":605,"y":458},{"x":467,"y":591},{"x":273,"y":646},{"x":148,"y":798}],"river_width":32,"bridges":4,"block_size":48,"crookedness":28,"seed":6}
streets 1535:54b295f2, names 1535:3839578a, index 93:c6c2dc0a, lots 1454:53746145, bridges 4:f65a5498

{"name":"","markers":[{"pattern":"circle","at":{"x":886,"y":420},"reach":195,"angle":116},{"pattern":"grid","at":{"x":646,"y":638},"reach":199,"angle":88},{"pattern":"grid","at":{"x":314,"y":480},"reach":202,"angle":306},{"pattern":"grid","at":{"x":554,"y":262},"reach":242,"angle":34}],"shore":[],"river":[],"river_width":51,"bridges":4,"block_size":48,"crookedness":39,"seed":7}
streets 1774:ba7ff583, names 1774:3ac89164, index 97:3d560de0, lots 1714:524d94b8, bridges 0:e3b0c442

{"name":"","markers":[{"pattern":"circle","at":{"x":123,"y":375},"reach":373,"angle":173},{"pattern":"circle","at":{"x":137,"y":60},"reach":108,"angle":135},{"pattern":"grid","at":{"x":660,"y":52},"reach":142,"angle":134},{"pattern":"grid","at":{"x":774,"y":823},"reach":433,"angle":45},{"pattern":"grid","at":{"x":1150,"y":863},"reach":142,"angle":45},{"pattern":"circle","at":{"x":46,"y":117},"reach":343,"angle":85},{"pattern":"circle","at":{"x":784,"y":613},"reach":308,"angle":45},{"pattern":"circle","at":{"x":427,"y":397},"reach":167,"angle":180}],"shore":[{"x":728,"y":499},{"x":538,"y":9},{"x":577,"y":195},{"x":774,"y":333},{"x":387,"y":641},{"x":709,"y":583}],"river":[{"x":6,"y":485},{"x":772,"y":367}],"river_width":60,"bridges":4,"block_size":57,"crookedness":0,"seed":0}
streets 1447:31eee5ab, names 1447:742dadfd, index 104:aa3c3e65, lots 1579:1c5c813d, bridges 4:9adaf432

{"name":"","markers":[{"pattern":"circle","at":{"x":689,"y":352},"reach":120,"angle":0},{"pattern":"circle","at":{"x":1120,"y":862},"reach":330,"angle":183},{"pattern":"grid","at":{"x":55,"y":57},"reach":172,"angle":180},{"pattern":"grid","at":{"x":465,"y":769},"reach":376,"angle":19},{"pattern":"grid","at":{"x":779,"y":212},"reach":163,"angle":135},{"pattern":"grid","at":{"x":593,"y":572},"reach":134,"angle":222},{"pattern":"grid","at":{"x":257,"y":571},"reach":425,"angle":315},{"pattern":"grid","at":{"x":633,"y":720},"reach":251,"angle":161},{"pattern":"circle","at":{"x":676,"y":750},"reach":270,"angle":63}],"shore":[],"river":[],"river_width":70,"bridges":3,"block_size":72,"crookedness":54,"seed":1}
streets 1634:2751567f, names 1634:f9cbede9, index 100:a1ef377a, lots 2142:7b7b9a22, bridges 0:e3b0c442

{"name":"","markers":[{"pattern":"circle","at":{"x":220,"y":673},"reach":145,"angle":225},{"pattern":"circle","at":{"x":895,"y":320},"reach":342,"angle":315}],"shore":[{"x":469,"y":20},{"x":585,"y":167},{"x":795,"y":559},{"x":642,"y":172}],"river":[],"river_width":46,"bridges":6,"block_size":51,"crookedness":0,"seed":2}
streets 56:67b540c1, names 56:1214bbfa, index 2:9bcc986f, lots 0:e3b0c442, bridges 0:e3b0c442

{"name":"","markers":[{"pattern":"circle","at":{"x":262,"y":481},"reach":148,"angle":87},{"pattern":"grid","at":{"x":1108,"y":612},"reach":275,"angle":225},{"pattern":"grid","at":{"x":1077,"y":638},"reach":203,"angle":180},{"pattern":"circle","at":{"x":713,"y":817},"reach":113,"angle":32},{"pattern":"grid","at":{"x":1159,"y":784},"reach":190,"angle":90},{"pattern":"grid","at":{"x":459,"y":487},"reach":172,"angle":180},{"pattern":"circle","at":{"x":30,"y":564},"reach":146,"angle":271},{"pattern":"circle","at":{"x":722,"y":546},"reach":251,"angle":315},{"pattern":"grid","at":{"x":381,"y":725},"reach":226,"angle":58}],"shore":[{"x":363,"y":592},{"x":434,"y":660},{"x":487,"y":309},{"x":250,"y":501},{"x":716,"y":357},{"x":641,"y":390},{"x":900,"y":671}],"river":[{"x":726,"y":345},{"x":320,"y":760},{"x":1032,"y":474},{"x":340,"y":29}],"river_width":36,"bridges":4,"block_size":55,"crookedness":82,"seed":3}
streets 678:405f1ccf, names 678:c254305b, index 49:1369fddf, lots 527:f412df2c, bridges 4:3da6d9c5

{"name":"","markers":[{"pattern":"circle","at":{"x":532,"y":880},"reach":135,"angle":136},{"pattern":"grid","at":{"x":34,"y":852},"reach":202,"angle":225},{"pattern":"grid","at":{"x":708,"y":483},"reach":82,"angle":180},{"pattern":"grid","at":{"x":193,"y":856},"reach":95,"angle":230}],"shore":[{"x":1002,"y":798},{"x":671,"y":370},{"x":664,"y":68},{"x":303,"y":182},{"x":1099,"y":670}],"river":[{"x":499,"y":30},{"x":599,"y":678},{"x":790,"y":567}],"river_width":56,"bridges":1,"block_size":66,"crookedness":1,"seed":4}
streets 404:a12d70e1, names 404:f9169a37, index 44:bd832564, lots 283:f059c2f8, bridges 1:4bb0573d

{"name":"","markers":[{"pattern":"circle","at":{"x":780,"y":740},"reach":243,"angle":196},{"pattern":"grid","at":{"x":1199,"y":225},"reach":185,"angle":210},{"pattern":"circle","at":{"x":577,"y":648},"reach":140,"angle":27},{"pattern":"circle","at":{"x":211,"y":109},"reach":258,"angle":225}],"shore":[{"x":717,"y":340},{"x":759,"y":252},{"x":700,"y":288},{"x":713,"y":400},{"x":170,"y":883}],"river":[],"river_width":73,"bridges":1,"block_size":70,"crookedness":0,"seed":5}
streets 66:97ff2997, names 66:eecac4c0, index 3:20b710cd, lots 41:91ef669d, bridges 0:e3b0c442

{"name":"","markers":[{"pattern":"circle","at":{"x":1055,"y":127},"reach":83,"angle":43},{"pattern":"circle","at":{"x":340,"y":246},"reach":301,"angle":315},{"pattern":"grid","at":{"x":724,"y":113},"reach":130,"angle":0},{"pattern":"circle","at":{"x":996,"y":72},"reach":131,"angle":3},{"pattern":"grid","at":{"x":392,"y":377},"reach":239,"angle":225},{"pattern":"circle","at":{"x":420,"y":25},"reach":209,"angle":90},{"pattern":"circle","at":{"x":385,"y":63},"reach":244,"angle":180},{"pattern":"grid","at":{"x":177,"y":405},"reach":80,"angle":281},{"pattern":"grid","at":{"x":1143,"y":738},"reach":178,"angle":127},{"pattern":"grid","at":{"x":861,"y":716},"reach":155,"angle":215}],"shore":[{"x":46,"y":831},{"x":1156,"y":744},{"x":117,"y":671},{"x":1145,"y":663},{"x":352,"y":229},{"x":972,"y":851},{"x":1169,"y":665}],"river":[],"river_width":50,"bridges":5,"block_size":47,"crookedness":55,"seed":6}
streets 1593:9e0fad43, names 1593:9b490a00, index 107:5953ee26, lots 1300:5ea567cf, bridges 3:7e0d521b

{"name":"","markers":[{"pattern":"grid","at":{"x":1008,"y":883},"reach":427,"angle":0},{"pattern":"grid","at":{"x":650,"y":659},"reach":412,"angle":146},{"pattern":"grid","at":{"x":187,"y":120},"reach":124,"angle":225},{"pattern":"grid","at":{"x":49,"y":532},"reach":114,"angle":0},{"pattern":"circle","at":{"x":1103,"y":382},"reach":178,"angle":354},{"pattern":"grid","at":{"x":671,"y":159},"reach":93,"angle":259},{"pattern":"circle","at":{"x":748,"y":757},"reach":184,"angle":184},{"pattern":"circle","at":{"x":963,"y":828},"reach":103,"angle":331},{"pattern":"circle","at":{"x":1124,"y":208},"reach":188,"angle":56}],"shore":[{"x":800,"y":678},{"x":724,"y":271},{"x":306,"y":33},{"x":54,"y":417},{"x":671,"y":676}],"river":[{"x":114,"y":248},{"x":148,"y":724},{"x":177,"y":153},{"x":697,"y":370},{"x":1126,"y":58}],"river_width":73,"bridges":7,"block_size":58,"crookedness":93,"seed":7}
streets 1194:c7cd0c20, names 1194:19612fb7, index 91:f532dc6f, lots 1089:ea283b45, bridges 7:cdab1806

{"name":"","markers":[{"pattern":"circle","at":{"x":718,"y":850},"reach":115,"angle":176},{"pattern":"circle","at":{"x":1063,"y":460},"reach":136,"angle":331},{"pattern":"circle","at":{"x":248,"y":404},"reach":93,"angle":345},{"pattern":"circle","at":{"x":335,"y":378},"reach":252,"angle":0},{"pattern":"circle","at":{"x":990,"y":826},"reach":128,"angle":30},{"pattern":"grid","at":{"x":26,"y":180},"reach":377,"angle":345},{"pattern":"circle","at":{"x":691,"y":212},"reach":330,"angle":43},{"pattern":"grid","at":{"x":1134,"y":67},"reach":132,"angle":343},{"pattern":"grid","at":{"x":415,"y":710},"reach":263,"angle":130},{"pattern":"circle","at":{"x":822,"y":159},"reach":83,"angle":129}],"shore":[{"x":1128,"y":647},{"x":445,"y":466}],"river":[{"x":291,"y":818},{"x":979,"y":100},{"x":86,"y":758},{"x":460,"y":217}],"river_width":31,"bridges":3,"block_size":38,"crookedness":84,"seed":8}
streets 1414:27ecaa55, names 1414:53b0a530, index 99:2345ae53, lots 801:f2d86dee, bridges 3:52ecb190

{"name":"","markers":[{"pattern":"grid","at":{"x":159,"y":660},"reach":355,"angle":231}],"shore":[{"x":1187,"y":154},{"x":913,"y":840},{"x":1138,"y":46},{"x":513,"y":822},{"x":1008,"y":654},{"x":624,"y":166}],"river":[{"x":1052,"y":222},{"x":150,"y":763},{"x":345,"y":454}],"river_width":25,"bridges":1,"block_size":68,"crookedness":0,"seed":9}
streets 582:a3e27bc4, names 582:347ee5a6, index 43:70b935e1, lots 694:b09303b1, bridges 1:a8709537

{"name":"","markers":[{"pattern":"grid","at":{"x":149,"y":61},"reach":121,"angle":270},{"pattern":"circle","at":{"x":882,"y":119},"reach":136,"angle":303},{"pattern":"circle","at":{"x":989,"y":318},"reach":420,"angle":117},{"pattern":"grid","at":{"x":1166,"y":237},"reach":117,"angle":134},{"pattern":"circle","at":{"x":560,"y":803},"reach":106,"angle":26},{"pattern":"grid","at":{"x":857,"y":467},"reach":82,"angle":0},{"pattern":"circle","at":{"x":605,"y":478},"reach":117,"angle":325},{"pattern":"grid","at":{"x":1137,"y":439},"reach":99,"angle":235},{"pattern":"circle","at":{"x":112,"y":291},"reach":168,"angle":135},{"pattern":"grid","at":{"x":93,"y":880},"reach":85,"angle":168},{"pattern":"circle","at":{"x":33,"y":860},"reach":80,"angle":225},{"pattern":"circle","at":{"x":724,"y":196},"reach":116,"angle":180}],"shore":[{"x":610,"y":23},{"x":682,"y":380}],"river":[{"x":1185,"y":452},{"x":538,"y":684},{"x":858,"y":327},{"x":160,"y":735},{"x":1070,"y":514},{"x":954,"y":206}],"river_width":46,"bridges":3,"block_size":40,"crookedness":0,"seed":10}
streets 1028:3729cac2, names 1028:c8e87e34, index 83:1b511057, lots 731:3c719726, bridges 3:5b11db11

{"name":"","markers":[{"pattern":"grid","at":{"x":294,"y":399},"reach":90,"angle":208},{"pattern":"grid","at":{"x":76,"y":305},"reach":105,"angle":91},{"pattern":"grid","at":{"x":238,"y":893},"reach":121,"angle":134}],"shore":[],"river":[],"river_width":39,"bridges":7,"block_size":63,"crookedness":84,"seed":11}
streets 298:c2e85c03, names 298:58dff7f4, index 25:3cb80c59, lots 251:9c84020e, bridges 0:e3b0c442

{"name":"","markers":[{"pattern":"circle","at":{"x":1074,"y":842},"reach":110,"angle":250},{"pattern":"circle","at":{"x":1120,"y":131},"reach":106,"angle":180},{"pattern":"grid","at":{"x":146,"y":287},"reach":238,"angle":135},{"pattern":"circle","at":{"x":811,"y":781},"reach":111,"angle":290}],"shore":[{"x":312,"y":749},{"x":532,"y":97}],"river":[{"x":887,"y":454},{"x":452,"y":33},{"x":237,"y":698},{"x":365,"y":195},{"x":363,"y":773},{"x":364,"y":174},{"x":22,"y":186}],"river_width":62,"bridges":4,"block_size":56,"crookedness":0,"seed":12}
streets 366:4acf6c0b, names 366:3e214135, index 33:f5ba76de, lots 295:b1e86d13, bridges 4:035e0f82

{"name":"","markers":[{"pattern":"circle","at":{"x":1156,"y":96},"reach":195,"angle":71},{"pattern":"grid","at":{"x":673,"y":440},"reach":147,"angle":124},{"pattern":"circle","at":{"x":291,"y":121},"reach":231,"angle":250}],"shore":[],"river":[{"x":522,"y":47},{"x":229,"y":770},{"x":441,"y":476},{"x":1009,"y":719},{"x":454,"y":1}],"river_width":54,"bridges":4,"block_size":67,"crookedness":15,"seed":13}
streets 778:b27c44da, names 778:39c82423, index 59:368466de, lots 655:122959d3, bridges 4:42feb125

{"name":"","markers":[{"pattern":"circle","at":{"x":1111,"y":849},"reach":172,"angle":68},{"pattern":"circle","at":{"x":1034,"y":754},"reach":304,"angle":71},{"pattern":"grid","at":{"x":770,"y":665},"reach":85,"angle":171},{"pattern":"circle","at":{"x":677,"y":110},"reach":86,"angle":180},{"pattern":"circle","at":{"x":659,"y":805},"reach":358,"angle":90},{"pattern":"circle","at":{"x":67,"y":250},"reach":124,"angle":59},{"pattern":"grid","at":{"x":847,"y":358},"reach":98,"angle":270},{"pattern":"circle","at":{"x":42,"y":728},"reach":83,"angle":201},{"pattern":"circle","at":{"x":398,"y":114},"reach":228,"angle":225}],"shore":[{"x":323,"y":72},{"x":579,"y":715}],"river":[],"river_width":60,"bridges":7,"block_size":53,"crookedness":0,"seed":14}
streets 1191:6201eaec, names 1191:86c8d01a, index 76:c2f90a24, lots 1215:319dbc3f, bridges 0:e3b0c442

{"name":"","markers":[{"pattern":"grid","at":{"x":364,"y":107},"reach":128,"angle":338},{"pattern":"circle","at":{"x":765,"y":436},"reach":157,"angle":315},{"pattern":"grid","at":{"x":195,"y":236},"reach":99,"angle":8},{"pattern":"circle","at":{"x":289,"y":173},"reach":154,"angle":90},{"pattern":"circle","at":{"x":1080,"y":313},"reach":258,"angle":291},{"pattern":"grid","at":{"x":367,"y":895},"reach":150,"angle":225},{"pattern":"grid","at":{"x":193,"y":554},"reach":97,"angle":358},{"pattern":"circle","at":{"x":172,"y":730},"reach":154,"angle":90},{"pattern":"grid","at":{"x":492,"y":776},"reach":141,"angle":270}],"shore":[{"x":1175,"y":525},{"x":640,"y":143}],"river":[{"x":612,"y":78},{"x":1177,"y":522},{"x":41,"y":789},{"x":229,"y":611},{"x":867,"y":713},{"x":97,"y":346}],"river_width":55,"bridges":7,"block_size":71,"crookedness":99,"seed":15}
streets 1112:908bcaeb, names 1112:fb1f9e5a, index 91:a6cd56b7, lots 956:bbbba084, bridges 7:c52dc25c

{"name":"","markers":[{"pattern":"grid","at":{"x":1108,"y":46},"reach":306,"angle":315},{"pattern":"grid","at":{"x":688,"y":131},"reach":309,"angle":304},{"pattern":"grid","at":{"x":978,"y":52},"reach":169,"angle":317},{"pattern":"circle","at":{"x":578,"y":420},"reach":207,"angle":168},{"pattern":"circle","at":{"x":560,"y":649},"reach":156,"angle":318},{"pattern":"grid","at":{"x":873,"y":359},"reach":127,"angle":174},{"pattern":"circle","at":{"x":122,"y":464},"reach":297,"angle":286},{"pattern":"grid","at":{"x":893,"y":774},"reach":148,"angle":43},{"pattern":"circle","at":{"x":839,"y":141},"reach":269,"angle":128},{"pattern":"circle","at":{"x":322,"y":118},"reach":101,"angle":186},{"pattern":"grid","at":{"x":26,"y":732},"reach":97,"angle":77}],"shore":[{"x":1121,"y":843},{"x":32,"y":505},{"x":823,"y":167},{"x":916,"y":23},{"x":528,"y":128}],"river":[],"river_width":24,"bridges":7,"block_size":46,"crookedness":21,"seed":16}
streets 788:776de123, names 788:27ab72cd, index 62:8983ed66, lots 557:6f243f5f, bridges 1:9f3547a0

{"name":"","markers":[{"pattern":"circle","at":{"x":1127,"y":871},"reach":332,"angle":294},{"pattern":"circle","at":{"x":4,"y":857},"reach":115,"angle":90},{"pattern":"grid","at":{"x":1123,"y":465},"reach":93,"angle":140},{"pattern":"grid","at":{"x":104,"y":823},"reach":268,"angle":45},{"pattern":"grid","at":{"x":789,"y":622},"reach":120,"angle":146},{"pattern":"grid","at":{"x":417,"y":83},"reach":366,"angle":45},{"pattern":"circle","at":{"x":908,"y":566},"reach":86,"angle":168},{"pattern":"circle","at":{"x":555,"y":229},"reach":82,"angle":123}],"shore":[{"x":523,"y":56},{"x":1134,"y":266},{"x":518,"y":345},{"x":752,"y":382}],"river":[{"x":388,"y":321},{"x":471,"y":884},{"x":56,"y":831},{"x":986,"y":614},{"x":983,"y":493},{"x":1069,"y":793}],"river_width":76,"bridges":6,"block_size":43,"crookedness":0,"seed":17}
streets 162:c77afb22, names 162:094baea2, index 17:9b967721, lots 88:5123571e, bridges 1:c2635bf0

{"name":"","markers":[{"pattern":"circle","at":{"x":452,"y":891},"reach":170,"angle":357},{"pattern":"grid","at":{"x":674,"y":92},"reach":346,"angle":45},{"pattern":"grid","at":{"x":618,"y":621},"reach":85,"angle":0},{"pattern":"grid","at":{"x":369,"y":765},"reach":81,"angle":180},{"pattern":"circle","at":{"x":379,"y":649},"reach":315,"angle":315},{"pattern":"circle","at":{"x":276,"y":670},"reach":200,"angle":129},{"pattern":"grid","at":{"x":66,"y":814},"reach":103,"angle":263},{"pattern":"circle","at":{"x":753,"y":340},"reach":239,"angle":0},{"pattern":"grid","at":{"x":932,"y":608},"reach":243,"angle":135}],"shore":[{"x":596,"y":714},{"x":273,"y":786},{"x":1180,"y":608},{"x":330,"y":579},{"x":400,"y":730},{"x":99,"y":750},{"x":1199,"y":115}],"river":[{"x":829,"y":513},{"x":137,"y":13},{"x":290,"y":477},{"x":1065,"y":503},{"x":901,"y":807},{"x":219,"y":280},{"x":1060,"y":810}],"river_width":43,"bridges":3,"block_size":37,"crookedness":0,"seed":18}
streets 1611:f3553be5, names 1611:12ebbceb, index 122:a866e5ad, lots 1120:24952e43, bridges 4:df0ba6fe

{"name":"","markers":[{"pattern":"grid","at":{"x":167,"y":321},"reach":272,"angle":152},{"pattern":"grid","at":{"x":707,"y":258},"reach":100,"angle":135},{"pattern":"grid","at":{"x":412,"y":878},"reach":152,"angle":135},{"pattern":"grid","at":{"x":882,"y":99},"reach":85,"angle":222},{"pattern":"grid","at":{"x":836,"y":824},"reach":118,"angle":225},{"pattern":"grid","at":{"x":563,"y":310},"reach":99,"angle":135},{"pattern":"grid","at":{"x":524,"y":519},"reach":192,"angle":180},{"pattern":"grid","at":{"x":1026,"y":822},"reach":185,"angle":264},{"pattern":"circle","at":{"x":523,"y":462},"reach":372,"angle":90},{"pattern":"grid","at":{"x":427,"y":423},"reach":96,"angle":225}],"shore":[{"x":27,"y":273},{"x":1185,"y":216},{"x":1183,"y":817},{"x":143,"y":476},{"x":1083,"y":75}],"river":[{"x":581,"y":112},{"x":355,"y":307},{"x":359,"y":259},{"x":536,"y":607},{"x":33,"y":624},{"x":907,"y":607},{"x":728,"y":235}],"river_width":33,"bridges":4,"block_size":59,"crookedness":59,"seed":19}
streets 1224:efedb42b, names 1224:90d9232e, index 88:7841798c, lots 1030:d63b63b8, bridges 6:3723caee

{"name":"","markers":[{"pattern":"grid","at":{"x":628,"y":320},"reach":85,"angle":316},{"pattern":"circle","at":{"x":655,"y":615},"reach":462,"angle":253},{"pattern":"circle","at":{"x":727,"y":779},"reach":221,"angle":225},{"pattern":"circle","at":{"x":1066,"y":790},"reach":228,"angle":124},{"pattern":"grid","at":{"x":1124,"y":185},"reach":196,"angle":225},{"pattern":"grid","at":{"x":840,"y":333},"reach":117,"angle":183},{"pattern":"grid","at":{"x":914,"y":649},"reach":258,"angle":225},{"pattern":"circle","at":{"x":942,"y":573},"reach":106,"angle":338},{"pattern":"grid","at":{"x":410,"y":323},"reach":153,"angle":225}],"shore":[],"river":[],"river_width":55,"bridges":7,"block_size":58,"crookedness":54,"seed":20}
streets 1911:e65ae99f, names 1911:d5d12a0a, index 122:d289092f, lots 2079:0bb14830, bridges 0:e3b0c442

{"name":"","markers":[{"pattern":"circle","at":{"x":818,"y":288},"reach":86,"angle":315}],"shore":[],"river":[{"x":716,"y":844},{"x":229,"y":473},{"x":925,"y":540},{"x":18,"y":186},{"x":172,"y":694}],"river_width":70,"bridges":5,"block_size":58,"crookedness":3,"seed":21}
streets 140:84fd5d7f, names 140:c475be1b, index 11:6ff1d30a, lots 94:dbb22e79, bridges 0:e3b0c442

{"name":"","markers":[{"pattern":"grid","at":{"x":95,"y":107},"reach":80,"angle":26},{"pattern":"grid","at":{"x":1128,"y":521},"reach":93,"angle":45},{"pattern":"grid","at":{"x":572,"y":614},"reach":265,"angle":191},{"pattern":"grid","at":{"x":7,"y":842},"reach":254,"angle":348},{"pattern":"grid","at":{"x":728,"y":745},"reach":92,"angle":246},{"pattern":"circle","at":{"x":221,"y":684},"reach":90,"angle":315},{"pattern":"circle","at":{"x":120,"y":143},"reach":82,"angle":315},{"pattern":"circle","at":{"x":428,"y":369},"reach":202,"angle":135},{"pattern":"grid","at":{"x":928,"y":175},"reach":95,"angle":135},{"pattern":"grid","at":{"x":144,"y":30},"reach":148,"angle":38},{"pattern":"circle","at":{"x":1050,"y":35},"reach":121,"angle":1},{"pattern":"grid","at":{"x":734,"y":398},"reach":373,"angle":225}],"shore":[{"x":0,"y":338},{"x":590,"y":79},{"x":1020,"y":428},{"x":1109,"y":482},{"x":100,"y":17}],"river":[{"x":635,"y":28},{"x":1049,"y":84},{"x":852,"y":798},{"x":998,"y":408},{"x":969,"y":722},{"x":352,"y":580}],"river_width":73,"bridges":1,"block_size":61,"crookedness":0,"seed":22}
streets 300:af616288, names 300:51f31408, index 25:dc7bb9db, lots 271:f3e3c2d8, bridges 1:bbb050f6

{"name":"","markers":[{"pattern":"grid","at":{"x":279,"y":193},"reach":107,"angle":309},{"pattern":"circle","at":{"x":233,"y":187},"reach":379,"angle":225},{"pattern":"circle","at":{"x":164,"y":385},"reach":84,"angle":227},{"pattern":"grid","at":{"x":982,"y":829},"reach":243,"angle":326},{"pattern":"grid","at":{"x":91,"y":518},"reach":359,"angle":239},{"pattern":"grid","at":{"x":542,"y":602},"reach":145,"angle":45}],"shore":[{"x":684,"y":407},{"x":635,"y":275},{"x":613,"y":315},{"x":445,"y":868},{"x":22,"y":360},{"x":569,"y":15},{"x":644,"y":96}],"river":[],"river_width":28,"bridges":7,"block_size":71,"crookedness":0,"seed":23}
streets 576:38be7bf6, names 576:f0cb3293, index 35:617d3794, lots 863:bd94de3d, bridges 0:e3b0c442

{"name":"","markers":[{"pattern":"circle","at":{"x":714,"y":814},"reach":89,"angle":83},{"pattern":"circle","at":{"x":525,"y":476},"reach":219,"angle":175},{"pattern":"grid","at":{"x":148,"y":773},"reach":175,"angle":90},{"pattern":"circle","at":{"x":973,"y":860},"reach":116,"angle":346},{"pattern":"grid","at":{"x":659,"y":18},"reach":84,"angle":254},{"pattern":"grid","at":{"x":255,"y":524},"reach":355,"angle":45},{"pattern":"grid","at":{"x":420,"y":292},"reach":139,"angle":270},{"pattern":"circle","at":{"x":872,"y":288},"reach":432,"angle":260},{"pattern":"grid","at":{"x":693,"y":585},"reach":364,"angle":270},{"pattern":"grid","at":{"x":786,"y":389},"reach":294,"angle":349}],"shore":[{"x":822,"y":350},{"x":1036,"y":564},{"x":1148,"y":285},{"x":277,"y":484},{"x":1091,"y":846},{"x":981,"y":887},{"x":487,"y":406}],"river":[],"river_width":65,"bridges":3,"block_size":53,"crookedness":68,"seed":354}
streets 1713:7b2a5ab7, names 1713:74fddcdf, index 109:dc3ae9b2, lots 1960:1526ac1b, bridges 1:23616a06

{"name":"","markers":[{"pattern":"grid","at":{"x":106,"y":338},"reach":112,"angle":35},{"pattern":"grid","at":{"x":630,"y":616},"reach":166,"angle":196},{"pattern":"circle","at":{"x":1042,"y":241},"reach":143,"angle":45},{"pattern":"grid","at":{"x":649,"y":85},"reach":201,"angle":180},{"pattern":"circle","at":{"x":765,"y":48},"reach":121,"angle":45},{"pattern":"circle","at":{"x":28,"y":596},"reach":239,"angle":348},{"pattern":"grid","at":{"x":197,"y":85},"reach":137,"angle":270}],"shore":[{"x":842,"y":10},{"x":106,"y":61},{"x":907,"y":60},{"x":167,"y":235},{"x":214,"y":725},{"x":1032,"y":194}],"river":[{"x":15,"y":232},{"x":936,"y":61},{"x":464,"y":882},{"x":359,"y":509},{"x":1196,"y":699},{"x":691,"y":889},{"x":4,"y":575}],"river_width":50,"bridges":6,"block_size":44,"crookedness":54,"seed":400}
streets 840:1c65d0db, names 840:42f54df5, index 78:f254557e, lots 498:07b7bd7e, bridges 6:837530c0

{"name":"","markers":[{"pattern":"grid","at":{"x":890,"y":728},"reach":356,"angle":270},{"pattern":"circle","at":{"x":69,"y":279},"reach":355,"angle":90},{"pattern":"circle","at":{"x":1118,"y":569},"reach":148,"angle":45},{"pattern":"grid","at":{"x":654,"y":569},"reach":90,"angle":58},{"pattern":"grid","at":{"x":345,"y":269},"reach":240,"angle":260},{"pattern":"grid","at":{"x":103,"y":206},"reach":84,"angle":180},{"pattern":"grid","at":{"x":734,"y":284},"reach":282,"angle":225},{"pattern":"grid","at":{"x":1053,"y":500},"reach":94,"angle":225},{"pattern":"circle","at":{"x":1196,"y":430},"reach":94,"angle":16},{"pattern":"circle","at":{"x":256,"y":516},"reach":103,"angle":180}],"shore":[],"river":[{"x":325,"y":436},{"x":1018,"y":805}],"river_width":39,"bridges":5,"block_size":63,"crookedness":8,"seed":781}
streets 1576:545cb5af, names 1576:c3094fea, index 106:3352028a, lots 2148:23f67692, bridges 5:63043cdb

{"name":"","markers":[{"pattern":"circle","at":{"x":1107,"y":428},"reach":309,"angle":272},{"pattern":"circle","at":{"x":612,"y":748},"reach":157,"angle":135},{"pattern":"circle","at":{"x":37,"y":9},"reach":91,"angle":90},{"pattern":"grid","at":{"x":50,"y":720},"reach":185,"angle":205},{"pattern":"circle","at":{"x":576,"y":611},"reach":186,"angle":54},{"pattern":"grid","at":{"x":273,"y":132},"reach":214,"angle":230}],"shore":[{"x":164,"y":644},{"x":686,"y":720},{"x":95,"y":704},{"x":612,"y":615},{"x":129,"y":679}],"river":[{"x":774,"y":693},{"x":210,"y":651},{"x":1134,"y":676},{"x":1130,"y":63},{"x":925,"y":102},{"x":119,"y":736},{"x":849,"y":105}],"river_width":26,"bridges":1,"block_size":71,"crookedness":0,"seed":3704}
streets 1212:5a32f381, names 1212:0e1f5118, index 91:d6d727ff, lots 1362:17542f09, bridges 3:db6abddc

{"name":"","markers":[{"pattern":"circle","at":{"x":912,"y":202},"reach":162,"angle":225},{"pattern":"circle","at":{"x":853,"y":606},"reach":181,"angle":270},{"pattern":"grid","at":{"x":1149,"y":352},"reach":149,"angle":45},{"pattern":"grid","at":{"x":791,"y":858},"reach":136,"angle":333},{"pattern":"circle","at":{"x":17,"y":496},"reach":198,"angle":135},{"pattern":"grid","at":{"x":868,"y":577},"reach":142,"angle":270},{"pattern":"circle","at":{"x":886,"y":629},"reach":84,"angle":190},{"pattern":"grid","at":{"x":608,"y":735},"reach":89,"angle":315},{"pattern":"circle","at":{"x":889,"y":745},"reach":301,"angle":187}],"shore":[],"river":[{"x":428,"y":624},{"x":11,"y":385},{"x":127,"y":247},{"x":264,"y":681},{"x":209,"y":759},{"x":986,"y":453},{"x":822,"y":885}],"river_width":27,"bridges":7,"block_size":61,"crookedness":87,"seed":102}
streets 1266:e6a474a8, names 1266:05842b5e, index 96:dd6fc9ef, lots 997:5b496287, bridges 7:c0a57975

{"name":"","markers":[{"pattern":"grid","at":{"x":844,"y":237},"reach":232,"angle":208},{"pattern":"grid","at":{"x":618,"y":331},"reach":118,"angle":270},{"pattern":"grid","at":{"x":348,"y":52},"reach":102,"angle":90},{"pattern":"grid","at":{"x":1075,"y":718},"reach":179,"angle":6},{"pattern":"circle","at":{"x":535,"y":458},"reach":167,"angle":324},{"pattern":"grid","at":{"x":889,"y":850},"reach":113,"angle":270},{"pattern":"grid","at":{"x":363,"y":888},"reach":149,"angle":3},{"pattern":"circle","at":{"x":648,"y":252},"reach":320,"angle":161},{"pattern":"circle","at":{"x":1183,"y":651},"reach":100,"angle":90},{"pattern":"grid","at":{"x":179,"y":336},"reach":103,"angle":135},{"pattern":"circle","at":{"x":1045,"y":603},"reach":172,"angle":135}],"shore":[{"x":687,"y":352},{"x":317,"y":370},{"x":724,"y":219},{"x":1004,"y":825},{"x":935,"y":796},{"x":891,"y":14}],"river":[{"x":166,"y":648},{"x":411,"y":563},{"x":223,"y":109},{"x":477,"y":395}],"river_width":72,"bridges":6,"block_size":49,"crookedness":0,"seed":342}
streets 1443:ca673913, names 1443:9d55aa80, index 123:2c4caee2, lots 1270:ba6bf0e6, bridges 6:a9f46c0e

{"name":"","markers":[{"pattern":"circle","at":{"x":332,"y":250},"reach":175,"angle":180},{"pattern":"circle","at":{"x":1111,"y":593},"reach":173,"angle":225},{"pattern":"grid","at":{"x":1179,"y":17},"reach":98,"angle":335},{"pattern":"grid","at":{"x":616,"y":70},"reach":113,"angle":0},{"pattern":"circle","at":{"x":1136,"y":599},"reach":164,"angle":162}],"shore":[{"x":510,"y":630},{"x":1182,"y":137},{"x":1188,"y":177}],"river":[{"x":628,"y":91},{"x":182,"y":344},{"x":669,"y":555},{"x":673,"y":880},{"x":208,"y":599},{"x":1177,"y":69},{"x":561,"y":19}],"river_width":39,"bridges":7,"block_size":43,"crookedness":43,"seed":388}
streets 875:9de8cc0e, names 875:ce9f01c8, index 75:49664d27, lots 458:2694a82b, bridges 7:b3a41646

{"name":"","markers":[{"pattern":"circle","at":{"x":1031,"y":131},"reach":196,"angle":45},{"pattern":"circle","at":{"x":511,"y":529},"reach":134,"angle":279},{"pattern":"grid","at":{"x":501,"y":369},"reach":302,"angle":90},{"pattern":"grid","at":{"x":417,"y":253},"reach":192,"angle":245},{"pattern":"circle","at":{"x":176,"y":290},"reach":172,"angle":29},{"pattern":"circle","at":{"x":645,"y":790},"reach":158,"angle":90},{"pattern":"circle","at":{"x":216,"y":888},"reach":115,"angle":225},{"pattern":"grid","at":{"x":637,"y":615},"reach":83,"angle":315}],"shore":[{"x":958,"y":111},{"x":119,"y":185},{"x":251,"y":571},{"x":680,"y":801},{"x":1017,"y":115},{"x":989,"y":146},{"x":1022,"y":808}],"river":[{"x":623,"y":233},{"x":800,"y":861}],"river_width":40,"bridges":6,"block_size":49,"crookedness":7,"seed":878}
streets 1169:a1dce95d, names 1169:8a54113b, index 96:38fce1c7, lots 1184:6c003a4b, bridges 6:b999b86b

{"name":"","markers":[{"pattern":"grid","at":{"x":100,"y":100},"reach":200,"angle":0},{"pattern":"grid","at":{"x":430,"y":80},"reach":200,"angle":0},{"pattern":"grid","at":{"x":770,"y":80},"reach":200,"angle":0},{"pattern":"grid","at":{"x":1100,"y":100},"reach":200,"angle":0},{"pattern":"grid","at":{"x":1120,"y":450},"reach":200,"angle":0},{"pattern":"grid","at":{"x":1100,"y":800},"reach":200,"angle":0},{"pattern":"grid","at":{"x":770,"y":820},"reach":200,"angle":0},{"pattern":"grid","at":{"x":430,"y":820},"reach":200,"angle":0},{"pattern":"grid","at":{"x":100,"y":800},"reach":200,"angle":0},{"pattern":"grid","at":{"x":80,"y":450},"reach":200,"angle":0},{"pattern":"circle","at":{"x":600,"y":450},"reach":100,"angle":0}],"shore":[],"river":[],"river_width":40,"bridges":4,"block_size":48,"crookedness":15,"seed":1}
streets 1623:55489141, names 1623:77235172, index 106:4c421159, lots 2198:b3b33cfd, bridges 0:e3b0c442
