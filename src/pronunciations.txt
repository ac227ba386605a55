# Words that the spelling rules get wrong. A sign starts each syllable:
#   ^ stressed    + can take a beat    - unstressed (left out at the start)    ~ often swallowed
# Endings such as -s, -ed, -ing and -ly needn't be listed.

# Small words
a an and as at but for from nor of or since than the to 'tis 'twas 'neath 'cause 'em 'til ed eth ing
+all +am +are +be +been +by +can +could +did +do +does +had +has +hath +have +he +her +him +his +i +if
+in +is +it +its +like +may +me +must +my +o +oh +on +our +shall +she +should +so +that +thee
+their +them +then +there +they +this +thou +through +thy +till +us +was +we +were +when +where
+which +while +who +will +with +would +ye +yet +you +your
+doth +ere +lest +might +shalt +though +whilst +whom +whose
+in-to +un-to +on-to +gon-na +wan-na +got-ta

# Contractions
^could~n't ^did-n't ^does-n't ^had-n't ^has-n't ^have-n't ^is-n't ^should~n't ^was-n't ^would~n't
^ain't ^aren't ^weren't ^e'er ^ne'er ^o'er ^ev'-ry ^heav'n

# Syllables that singers often swallow
^choi~r ^dif-fer+ence ^diff~er-ent ^eve-ning ^ev~er-y ^ev~er-y+thing ^ev~er-y+where ^ev~er-y+one
^ev~er-y+bod-y ^fam~i-ly ^fa~vo-rite ^fi~re de^si~re ^ti~red ^flow~er ^heav~en ^hou~r ^pow~er
^tow~er ^show~er ^sev~er-al ^prayer ^cru~el ^jew~el ^glo~ri-ous ^ra~di-ant ^i~ron

# Stress on a later syllable
a^gain a^gainst a^go a^gree a^lone a^mong al^though al^read-y a^noth-er ap^pear ap^proach ar^rive
ac^cept ac^quaint-ance ad^mit af^ford al^low as^sure at^tend at^tempt be^cause be^gin be^lov~ed
be^yond de^ny de^cree de^clare des^pair des^troy di^vide di^vine es^cape e^nough e^ter-nal
e^mo-tion fare^well for^ev-er for^lorn good^bye good^night gui^tar hel^lo ho^tel how^ev-er
i^de-a im^ag-ine in^deed in^side in^stead mis^take ma^chine o^bey out^side per^haps po^lice
pro^claim pro^tect pro^vide re^ly re^ply ro^mance se^cure sin^cere sup^pose sur^prise to^day
to^geth-er to^mor-row to^night to^ward un^til u^pon what^ev-er when^ev-er wher^ev-er with^in
with^out ju^ly sep^tem-ber oc^to-ber no^vem-ber for^ev-er+more +ev-er^more +ev-er^last-ing
+un-der^stand +un-der^stood +un-der^neath +o-ver^come +af-ter^noon +dis-ap^pear cre^ate
+hal-le^lu-jah +al-le^lu-ia +al-a^bam-a +cal-i^for-nia +lou~i-si^an-a +ten-nes^see

# Words that only look as if they had a prefix
^a-ble ^a-corn ^a-ges ^a-gent ^an-y ^an-y+thing ^an-y+where ^an-y+one ^an-y+more ^a-pril ^be-ing
^com-fort ^com-mon ^com-pa+ny ^con-cert ^con-quer ^con-stant ^de-mon ^de-sert ^dev-il ^dis-tance
^dis-tant ^emp-ty ^en-e+my ^en-gine ^for-est ^for-tune ^for-ward ^pre-cious ^pres-ent ^sur-face

# Compounds, and other odd spellings
^some+one ^some+thing ^some+times ^some+where ^some+how ^some+day ^some+bod-y ^home+land
^home-ward ^home+town ^life+time ^there+fore ^side+walk ^love-li+er ^lone-li+ness ^may-be
^an-gel ^a-re+a ^bus-iness ^fi-ery ^na-ked ^wick-ed ^sa-cred ^rag-ged ^rug-ged ^crook-ed
^wretch-ed ^bless~ed ^o-cean ^po-em ^po-et ^ru~in ^sci-ence ^rhy-thm ^ra-di+o ^lis-ten ^noth-ing
^ache ^isle ^aisle ^eye ^bye ^coin ^join ^rein ^vein
^an-y+bod-y ^a+men be^hav-ior ^can-yon ^de-cent ^di~a-mond pi^an-o ^re-gion ^rose+mar-y ^sav-ior
^sav-iour ^sol-dier un^less ^vid-e+o
