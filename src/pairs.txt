 |9mnijtjpp8jgfpnnlkihfddcdbgdnmjcemrrlqqrjrhkkpqqshqsopnomjhidacpktrspqrrothlnrrqrirsqpopikhfhbc
!|nnniim2loihf9oif8986667355l2jz8miqkmmpjo7m49jojon3knohmh9k4hff0l3mknnkkodn6bkolmnfmpnjnhag60j0k
"|rcilnx0mirifsntngl63434032qlhhqlannpllnqip1kjqmnngnopmlmhf1enk0edopoonmrno3mknnoognpkkmkkgce0c0
#|roasqu6qjpm5jgqmssmpn9nnmiklmcb42lppllsngp7cqfnlq7tljmjjpc8m3i0k6klmonlkgq9fthlkm9kmjieepf9373i
$|ljkhksknsknj9kcmgjj7jji326k3q9ihomlnlolnen49jwnoj4hvmgj9694jjiprgmlnkkkebl6gkylgifiwmegb8c6pi00
%|b00l0ofamfpgfosepllhofgfhcc07b0b9eiotfkbfk91riihp0nxfpifrinb00d80efpueeegl78sgghq7gyeofanioc000
&|rmhl6rypomp3clmhajb8889j77lnlml31lnojlnognhhjnpqohonojmjba6lhhhk5ljjhmgmio8ehollohmmkjkccehnm2h
'|sghghxfmmphhsorkiaf1d120d0qkjihkhnmnlmoofoafhlnnlclrtjklhiehojajgmlmkmjogl1fjklkkcmsrgjjhhcigje
(|oilivvmoqxokbprjpkmlhie0e0fdkhjmgnoronpoencjkoqqpdorronnkkfjhacmgqoqmqonmrcknpqpqeosponoljfch0g
)|ukjenohnmrkjsrtijbgb212011tojplk0lgkahlicm04ckjli0kkigdibb0kdl0bjb8cbdd98b17cchbc1dgec66b71igh0
*|qejfmo1npuvmurqpgkljk563i5mlkkkj0nnkkjmlfm3mjlnnlelwlilflhnjil0k2olkmnmhgl6omkmnm5lxjfhfijffm00
+|plaiiu5pirlyqqqrpsqnnniklmq59qalimjlnhejlj7inkpom6loidkclcijhm0mlllholfkgj8eogjmm8jnjgidnk92n20
,|w0jddpemfekdcmirkkjifffda04ej3al0nonkmqndn0jhkpqmknqpllniiifah0balbfkhmicl1eeflnhkfoiagc5ce00gc
-|m0f6eo6hafledtg9irplikjimlaa8evbbpospppnkpioopopqkprqmmnlfjibl0eaqprqpqonqhoqqpprlqsolnojfkd07a
.|r0iedo0jcpp0ifvunsrnnmliljfcm17d7klrnmmnhmagkkklmfnpnkikhfhf7n7ndmktomlnmldillkkmdmpjiijggi0cga
/|l0ha0s0lfvl0rmuqjjkgfighhge0ghmagmrsoomugnckmnmpqepqonllnf0eaedf0ostpqmvlpgmpomnrdpqllljoedccd0
0|tel00kjlipmhrrshxstqqnpnpwmjjg4dijlkiojicgbhhgkilfmsmllgr5db0o0v0ijjhqgghd2cmefheditdm6ds8b0hb0
1|laf0adgjipihpqttwuwussvpqtmjfhj0jllnknkjimfmjkhkn0hnljghg4cchn0v0hemgjhdggaefhebjdgkjgfbh7c0gf0
2|p0e0ah0gknkfnssovqrqrtpotnmjefkaclomqmjldpgnmmmloinommgindef0mav0lolsjhfjr2kkmjlphjokkhgnb20gd0
3|q2k01a07fpkjmsxjrrxmtqrpttj136i00likjmijih1kgijjk1lkjjfij7fdck0t0lehmlfjje4ihhikm3mmljghkad0gd0
4|s2f00gdjkmi0jtslsrqqqqrqronkddj0iknknqkmekikmmiiq1nmrngjo7f30d0w0mjhotjcjhfjnmges3kmqnghoaf0cg0
5|s2c0290fikj0jpqhytoopsvporlhf6j0hkmkkmidijcgigbjl1eohgojf6fd0l0s0jnikkieif3gigeii3hkifqdh9d0dd0
6|q1401f0chlh0ktqlroqpvnpqqoof35cchknkmlkliifhljonm0slmlkjn612fj0u0kkiiikhih3kmgpmj3tkjil7h930cg0
7|r4715d3kanjjgtsorrrrqrrrurmkj9921mmqmqol5k5agnmkj4nrmigamg5l1q0x4kdmmnmlmj7djkjljgmpkibbkgg0510
8|vem03e1lhmh0ktokrnpotuwrtspkeg60dkonlollfh2oikmkp2mpmlhjoh31ee0x1lilgkjhjm5kohnii4koigehmb50ee0
9|n3e03k187jhjitsrnrvtsnrqqspk57h0iplofmlmlmeemhooo3opljsg7835jo0y1nmigiiijh5ghhkoh4hjgkq9gb5020h
:|v9j0gv0njfddckholpmjhhihhgsjjj2hcmmpnmongnehkmnkmdopmojlihcj0l0kiijkmjjlhm1fkijilemnigggfbaaa00
;|w6k1gomnah62kkhb8hmnoj8577lrqjhhgqlmlkmjhq5akqool5nopoglam5kjm0h3nekjkjidl7cekjhi7kmlhcbbd70ln0
<|qri08ukjjk30ivgrhfd4545143ddouoi0oormmqminejjosrq2qqrpkldh2dg30k0opsonqlno4mmptsr4qqqpmlea40200
=|wcqc0ueomjfd4mdernlegffcc0feqwngeinkolomfja4jkthnakmpikdjmgf000dghnfoghfee16gilhl0ijjfkdfnddg0c
>|s0k0fqjnloh0ngrjmefbb23fb1ldotpmaknqpmonfp0jooonqgpqplmjg5bm0t0k0oorpnoolpekqppnqhqspklkge30jcb
?|vklnlolmpvnonmmnbci999a688mihcotqhdmnleicj6iheklm6mlpokcjc7qit0j5jfhjmfgll9figljhijjjncckf9mn20
@|sopqqv6smq96eoodildbbab799njjocnvrkolnpr7n8eielvn8mqmnmkdd8l4pno7ohnlqlohmagnimvmanpmjmfmgarln1
A|q0a0ag6iei6bjnhfalkjehjaa0g9b0a66msuumoshreovtvarewurlljophc071q8impqjmjbf0aqjr7n6rqqnlfe600c00
B|lb700f0lgi80kpnmdljd8gqagfp088g86skqiuwkastntpptlerqnu8icsce0e0r0sehbsrfar0bpdmqh0qgls4e8sac070
C|m7e6aj8kcj0kgmjj9jkhfglbccl98dd60tmpntmirqjsqqkvmfsrvrmghl896f0v0tijgoiaqlfhpmfvh9qkopfcgh0cfd0
D|tfi00m7jlnd0oppmejnighj0b0phejkfcsskrwmonuknokmrmkrrorjsjm0fakdwaqjecucbkt7cgahqfgnmjodo7k0bdb7
E|pbg44c4iik90nooi78jfdafb99me9jib7sottrqpgmekurulpovuujrpsqed0i0uaidkjggccf05klqgfhphgdo9r504b80
F|o0e00j7hejc7lnkggllkcaigjbi0bff00rnmvrsldv0crlkvl8tqprghbp8c8h0s0scimngh4u04pfhuk0skjqkfa500ca0
G|ode00b0iejacklnieljhegffdfnc0hhf0mintwmnlshgomtrldrrvqlhkhde7d0t6kalsuhcbr08mhmoh0pivjh31470c70
H|mdg00g0hjkb0lonjchmfc9o9i7mdeike0wjllykeluhmkojvocsorpknhjdd0ibu0tedfrabeq0eekfrj0dhmmikeg0bed0
I|e5800d0ebe00gjgj0klhb6baf3ib9ba80uqttrrsdlkiusxurgqvvfqdoaqd0e0o0pgkogql8fa2iovji8gsq4e9b600c00
J|k5ff4i29dj42lmj98qk7667355h3f9810ogpjysierrufqjup4kqlu9j9f46060s3qgehigegqfcfngul5imjsbhai60400
K|o0e00c0iikdilqnn1iiaaccfd0lc1ig00nktowlofs0nnmqnpdnpoping40j0g0z0mgjlu79io1dehmgb0icengki710ad0
L|mad00a0hijabkmlgcnjjeeiic8jdbhga7tnlsxolivcjvkjwoglssslklqec0e0v0qcdmqecet73hdcsedcjfmhgkbc7g00
M|k808ag0ghhe0knkkdollkhjckdk8cefddwsloxnldu8iotpvuejrorgeck8c0i0t8uhaktgh9r0gbijthcgmhqc83i0ag00
N|p9e08e8lgjcfknmi0oddmag6afkb9fhb4tkrttrufpbomkpumdltuspjdmda9k0s8qeghqba4j08d9eue8djfqc8bb6fc60
O|ogd0bdfeei07fnjk3lgbacg5gahaacb04nrvslsncpcoqsvps9vstsprmgf9090r0dqkf9ra3i0ejfpfp8pnjnlg6600e80
P|nei00k7gjj7bjnkjblkhmlffihnaggg99snrlulkhodrokjtrivqtrligrcd0iav7tlmgudgioaoohbqmaulloig2u0dd00
Q|p5614i3igk52plka99n76674k5m36982fkkomjmk7lgigjnjmssoqziml94i1n0u2lljikljdihcfhkkkjknmvbglc70ok0
R|p9c05d0hhje0lmmm6kjjb0e089la7ige8rkrowmrat9opqqtkbqqrolkiq0d9g0s5ofidvdcak69lfdle5dlglddd209ea0
S|tcod9n7qkoccooqmdmllgjglkdpigklebqkrlvlmiubmpmorrgltvqmlgpgi7l9tbnenfueaqr7kkjgooghktqkibpaafc9
T|vbg00f8ijkf5lonhjlhiceieebkf5iha5skpmvohuratomiupbtqqihkosge9h0vbpcggpbauo07kg9sh0rjgl7hcqe7c50
U|qdf80l0lhkchkjlgbggdbad0f0jgdbd00hsqntqq8pcfvuwmuevnvhkgm2c80g0p0echfbebcm89pfvcqdmtmeebbb00b80
V|qb200h0kjk00jmjkimopjhmgndj01fg0anlokwokgrdklmmrvhonnhkom4if0i0sdwjlgtmgft1bhkeoodiljdhfd7fhf00
W|s0c00f0igjc0iolglmkh21g011jc1e3cakknnqkhrwaflksto0tpljglmfc10baw0thmgpecvw17ejhrf1tjidbf571a000
X|sbj00r0kkngbooojonnkkwfdqooldhhdcnorlsnlhp0dfqlmvbiqwllprqf7di0wboiiiolhki27fodkg1glkfgljfbhdi0
Y|rdka0e0jjmh0opphgkkdj1c0h0mg1klefimokqlkdpccptrsvgmstmjoflmc0i0w0h8dcnb99l17akbsc1eddc666jb0000
Z|mfj03h2jjh4iogm9ktoi66him593jl8j0kgiqykcep49lptrh4jqprfklmnlhk0r3ndfstgein6cmpqne5imlqbiacfff00
[|pikiluelo8jnuypltpoo5geeehq2vo7eelpplnpoisikolrqqhppmmmk7o3pmfnq1opnlmnfhtimmkqnm4pomlkjeo5eh00
\|mnonfv6rnpj6ehsducdlbab7aaepadcn4dkphomoei8nkovlo8rjosdkud8qxsom7kkojnmnhkagjitonarmoqkfvganjl1
]|wkj0enkojunlqnuje7h55562o4ploonqi9gkjkjbij38cikjlgilig8j783thumf1gfihjfcig5gehgilegkhde99b5iji0
^|qmmmrrsmsrc9pqsrrmrmedeadcgpdsfq7bikkqjjolmgkqlqkbpqmiggggbu7cuusnjoorklnndimnnnocppolnihjdsm6p
_|c0a03f0bj9a3a4d0dhkkfgkfigb080070qpsqqqsnsjmqqqpshttsooomfk6383tasrtsrsuoshmrrrqsjsusoqqjfd0000
`|pnmlmznbmoklprtkaaj88l9577mhjlajnlhpllolgo6hgkpnk5lpqkkllblillkntomopommpr8moonnnhoqpmhmji8mhlh
a|n86bab0def05ilhe8higaed653da09b80cdfccdn7g3bddcdf6bgf9bb633c0b0m0frssklrgreouruapdtstoomnrg0700
b|m9980g0khgc9jropakjebelbhfk77cf0begihhfeah0cfffeg4hjidaga10f0e0q0tlpkvmldtukvplvmbsroudhereec80
c|lde05i9kfh79gmkkbikhdegadem78ff00jficihgci4jgjifi7ikhcgff08b7f5q7vlqlvkgwsfurokxmgspvrmgjmaa400
d|xgl00n8lmoe8pqqofjmdgfh070pjfljecmnmllnjanchkkmnmcpnojjldecgbk8testksxlplvmoqjlsljrrmsjlhn5deb7
e|rei86j9kklb4oooiagiecae989mfdkjc7kjmkkljdlahijklkbkmmiiiac8g6h1sdrnstpppimeirrslpnusthnpqoe7a31
f|odi77fbkkkebpokifkljb7ian9kadfi99ijlhikicj9dijkjj7kmphfhfhdf7g9rdunnsurkex07slmwm0usrsdieq00d70
g|regb8i5kjjdamnpkahiecccbdbnecjgg0ljlkimjdlcfijjmjbjmnigi8aag9f0sdphmtxfppsgdqntpkasswrkggjfab00
h|sgh69jbkkk6alpojebhcb7ic98mfcjle6kjlkilk9hcfdikkkakmmhhh8d6b8g8tdwjhhzfegvemlojvncsopnjjgjccdb0
i|g7700b09ae05djgf0ejg00a583hc5aa709cdadaa0b079dbdc0ada97a870c0d0m3qpsrsqrajejtrutqhqttcr5ocr0b00
j|jch01h07hl30ool75hi4445133e13f600hdkehie6gf8dahfa2cgh9d7f7ed040n1ognkztfgqorfoiul4inkv9i8a40200
k|qdhb0h7jjkffmsop6ghcb88ea0lcbjhc6llplmokgpdglnllodoorojod8ak0h0yaokpnvlmjtahonropdmrnqingc00de0
l|tcg00ichjkcajomh9hff9bec86kd9ih89knmjkkjhmceijjkmbkmkhjgfafc0f6tdunjtypmgwcivijvodlrstmklreah00
m|pbe75h6hhie7lmmjalkhfcebedkdcghediijhijiai9dghihh8ilkfeh9a8b0e0r7vtlnvjlet8imtptuejrorfdcl8b990
n|rch08j3nijdakonj8kec77i589lechid4kjkgkkjel7bfjjki9jllghhba7e7h0resjtstqvircpmmptnelrtqqjcmc6b60
o|saf06h6ghg36gnkm8fca67c5d3haafc32kjifhigdi9dfihfi8jjggee99981a0p9prrqmspfpdnqtwrsawrrtqsmhg6530
p|ogi09l0ilkackomldijfhedegbodajh87knlhhji8h7geiiklbklkggfh96f0g9s7wlpowhlps0nulkvtivrurlkgqffa80
q|p1402l0ijl30oll8gin55452h4l1477dfifmigem6k38dgjijgkmng7em83l0m0q1lllojmjhkeakjmilrrnmzikib5eg00
r|odf49i6jjjg5lnnl9jjec5b587mcdjgf7jhkjjjjck9ehiikjajmlhfh696eaf0scukqqvlqft9prqrslbrsspmmes5bb70
s|sen99maqhoeboormbkhgefdgebphglle8milkjlidm9dijmlhcklnigjacai8lbrariqjvjlqu8nnmnqqhksurmldqdcec8
t|qdh70k7jllf8mpohkkgedchfeclfdkib7mlmlkmjimcfkkjllblnnjjjbc5f6h0uatjplwmhvv8tmmiuoburrrglkre9c60
u|k9f00l0ecja8ijjf0adcb09090hc8cb77fehgccddi78ahdbe0egfcbf57080f0n0psqourqasaevuwmufvvveigm6d5750
v|mb000h0ehj90inkkfklmidj8eah07ig00fbkfjjg9h0gffhcjaiihfeb928f8h0r7xlolyolgw8ijmlqshmonjiln5jhc00
w|sce00f8hhkdajqneehhc00b000kcegce9mkmkjnngkaajkjmj9lonihld90c0f0v0vkootigtxbenlutnftqjihjjbf0a00
x|tfib0q9kmohdoqpkhloijogcmhomgjjf9iimiimm9jdfeiljlbkoljghea0ebk0tbrptkuliju0ajpjlx9jnwlkipq9hcg9
y|tdjc0k8kllg8oqqi0hg9d799b7nhhklf9nmpnoomgpdgmmnpnemppnjkcdchai0ufnlnjphkfpcbptmpvbmttkknahi7b00
z|kec01f0fei20memdjdi44d5fd3f1dh600i9eai99bg27adbcd1eif96777fhdi0o0sajsziggr39nrnmh4klfqggnqih200
{|pqo5ow6rld96omrdkrjaaab7iae7ldc6klprlppojh8erpmopppsoonmdd8ojakk6mrnmnhinkaguinmmaltonfndka4pwj
||yjgjdjnlokgjaukikggi76g4g6i3om8g0lkqkloojqgiknprnlooomjikg5kk6jhgldhhkmejp6cghnmi6mlljgikc60yuk
}|t9r5ml6tcp96kmmmbedjbab78aolppq62kmihmkgbomegmiqn8mjjgddcc7kpa1m6khojnhihlmgjnkinamllifffgbooqp
~|rpe7ps9rorc8gjjwemeddcemccpadmf86oijhliqfpbghjkoobpppigmfgbd6p4pspjmopjokpdjmonnodpqplihhjd7b7x
