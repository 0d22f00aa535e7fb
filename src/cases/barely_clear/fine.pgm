P5
315 140
255
J<R;NBFK<R;MDBN<R;NAII=R:Q>JH?Q:Q>JH?Q>N;R;O@HJ=R:Q>KCIFAN=P<Q;LG@P:R<N@KCHH@O>O;R:R;O>MDAP:Q<N>N?LCFIBL=Q:P?JEEK=Q:R<MCGJ=R:R;Q=LCGGDJ?P:R:R:Q=LCFJ>Q;R:P>KDDL>P;R:Q=LG>R:OBEL<R:R=LG>R:R;NCCN;R;NDBP:OCCO:Q?II>Q:Q=KEDL<R;LECM<R;OAGJ=R:P>MAIG?Q:Q?GK>Q:Q<PAEL>P:Q=NAIG@O;R:Q>II>Q:Q>LCFI@O<R:Q?HI?P;R:R>HI?Q:R=LFAO;R<KG7*@);039*@);20<)?(<.76*@(>,75->(>,76,>+<)@(=.67*@(?+8164/<+=)?(:4->(@);.8055-=+<(@(@(=,:2/>(?*;,<,9136/:*?(>,8238+?(@):047*?(?)>+905428-=(?(@(>+:138+?(?(>,9229,>(@(?+94,?(=/3:*?(?*94,?(@(;10<)@);1/=(<10=(>-66,?(?+921:*@):31:)?(</48*?(=,:/65->(?-58+?(?)=.2:+>(>+;.65.=)?(?+76,?(>+9146.<)?(>-57-=)?(?+67,>(?*93/=(@*94C5K4G;?D5K4F=;G4K4G:BA6K3J7BA8I3J7BA7I6G4K4H9AB5K3J6D<B?:G6I5J4E@9I3K4F9D;AA9H6H4K3K4H7F=:I3J5G7G8E<?B;E6J3I8C=>C6J3K5F;@C6K3J4I6E<@?=C8H3K3K3I6E<?C6J4J3I7D==D7I4K3J6D@7K3H;>E5K3K5E@7J3K4G<<G4K4G=;I3H<;H3I8BA7J3J6D>=E5K4E><F5K3H:@C6K3I7F:B@8I3J8@C6J3J5I9>E7I3I6F:A@9H4K3J7BB7J3J6D<?B9G4K3J8AB8H4K3J7AB7I3J6D>:H4K5D@NAV@RGJPAV?RHGR@V?SEMMAV?UCNLDU>UCNLCUBR@V?TDMNAV?UBOHMKESAT@V?PKDT?V@REOGLLDTBS?V>V?TCQIEU>VARCSCPGJMFQAV?TCOIIOBV?V@QGKNAV>V?UBPGLKINDT?V>V?UBQGJOBV?V?UCPIHPBU?V?VAPKCV?SFIQAV>VAPKCV?V?RHGR@V?RHFT>SGGT?UCMMCU>VBOIHP@V@PIHQ@V?SFKOAV?TBQFMLDU>UCLOBV>U@TEIQBU>UAREMLET@V?VBMMCV>UBPHKMES@V?UCLNDT@V>VBMNCU?VAPJFS?V@PK<.D-@48=.D-?64@-D-@3;:/D,C0;:1B,C0;:0C/@-D-A2:;.D,C/=5;83@/B.C->92B,D-?2=5::2A/A-D,D-A0?63B,C.@0@1>58;4>/C,B1<67=/C,D.?49</D,C-C/>5986<1A,D,D,B/>58</C-D,B0=66=0B-D,C/=90D,A47>.D,D.>90D,D-@55@-D-@64B,A54A,C1;:0C,C/=76>.D->75?.D,A39</D,B0?3;91B,C19=/C,C.B27>0B,B/@3;92A-D,C0;;0C,C/>58;2@.D,C1:;1A-D,C0:;1B,C/>73A-D.=9<.D-@48=.D-?64@.D-@3;:/D,C0<:1B,C0<:0C/@-D-A2:;.D,C0=5;83@/B.C->92B,D.@2=5::2A0A-D,D-A0?63B,C.@0@1>58;4>/C,B1<77=/C,D.?49</D,C-C/>5986<1A,D,D,C/>58</C-D,B0=66=0B-D,C/=90D,A47>.D,D.>90D,D-@55@-D-@64B,A54A,C1;;0C,C/=76>.D->75?.D-A39</D,B0?3;91B,C19=/C,C.B27>0B,C/@3;92A-D,C0;;0C,C0>58;2A.D,C1:;1A-D,D0:;1B,D/>73A-D.=9NAV@RGJPAV?RHGS@V?SEMMAV?UCNLDU>UCNLCUBR@V?TEMNAV?UBOHMKESAT@V?PKDT?V@REOGLLDTBS?V>V?TCQIEU?VARCSCPGJMFQAV?TCOIIOBV?V@QGKNAV>V?UBPGLKINDT?V>V?UBQGJOBV?V?UCPIHPBU?V?VAPKCV?SFIQAV>VAPKCV?V?RHGR@V?RHFT>SHGT?UCMMCU>VBOIHQ@V@PIHQ@V?SFKOAV?TBQFMLDU>UCLOBV>U@TEIQBU>UBREMLET@V?VBMMCV>UBPHKMES@V?UCLNDT@V>VBMNCU?VAPJFS?V@PKB5K4F;>D5K4F=;G4K3G9BA5K3I7B@8I3I7BA7I6G4K3H9AB5K3J6C<A?:G6H4J3E?9I3K4F9D;@@8H6H3K3K3H7E=:I3J5F7G7D<>B;E5J3I7C=>C6J3K4E;@B6J3J4I6D;@?=C8H3J3K3I6E<?C6J3J3I7D==D7I3K3J6D?7J3H:>E5J3J5D?7J3K4G<<G4K4G<:H3H<;H3I8AA7J3J6D>=E5K4E><E5K3G:?C5J3H7E:B@8I3J8@C6J3J4H9=E7I3I6F9A@9H4K3J6BB7J3I6D<?A9G4J3I8@B8H4J3J6AB7I3J5D>:H3K5D?8*@)<039*@);20<)@(<.76+@(?,75->(?,76,>+<)@(=.67*@(?+9174/<+=*?(:4.>(@);.9056-=+=)@(@(=,:2/>(?*<,<,:1370:*?(>-8238+?(@);057+@(?)>+:05428-=(@(@(>+:148+?(?(>,9229,>(@(?+95,?(=/3:*?(?*95,?(@)<11<)@)<2/>(=10=(>-66,?(?+932:*@):31;*@(</48*@(=,:/75->(?-58+?(?)>.3:,>(>+;.65.=)@(?,77,?(?+9146.<)?(>-67-=)?(?,67,>(?*93/=(@*94J=S<NCFL=S<NDCO<R;OAJI=S;Q?JH@Q;Q?JI?Q>N<S;PAIJ=S;Q>KDIGBO>P<R;MG@Q;R<NAKCHH@P>O;S;S;P?MEBQ;R=N?O?LCFIBM=R;P?KEFK>R;S<MCGJ=R;R<Q>LCHGEK@P;R;S;Q>MCFK>R;R;Q?LEEL?Q;S;R>LG?R;OBFM=R;R=LG?R;S;NDCO<S;NDBP;ODCP;Q?II?R;R>KEDM=S<MFDM<R;OBGK=R;P>MBIH@Q;R@HK>R;R<PAEM>Q;Q>NAIHAP<R;R>JI?R;Q>LDGIAO<R;Q@HJ@P<R;R>IJ?Q;R=LFBP;S=LGI<Q;MBEK<Q:MCBN;Q:N@HH<Q:P>IG?P:P>IG>P=M;Q:O@HI<Q:P=JCHF@N<O;Q:KF?P:Q;M@JBGG?O=N:R:R:O>LD@P:Q<M>N>KBEHAL<Q:O>JDDJ=Q:Q;LBFI<Q:Q:P=KBGFDI?O:Q:Q:P=LBEJ=Q:Q:P>KDCK=P:Q:Q<KF>Q:NADL<Q:Q<KF>Q:Q:MCBM;Q:MCAO:NCBO:P>HH>Q:Q=JDCL;Q;KECL;Q:NAFJ<Q:O=LAHG?P:P>GJ=Q:P;O@DL=P:P=M@HG@O;Q:Q=HH>Q:P=KCFH@N;Q:P>GI?O;Q:Q=HI>P:Q<KEAN:Q;KF7*?);039*?(;10;)?(<.66*?(>,75->'>,75,>+;)?(=-67*?(>+8164.<*=)?(94-=(?);.8055-=+<(?'?(=,:2.>'?*;,<,9036/:*?(=,8228+?(?):047*?'?(>+905427-=(?'?(>+9038+>(?(>,9219+>(?(?*94,?(</2:*?'?*94,?(?(;10;)?(;1/='<00=(>,66,>'?+8219)?)921:)?(</48*?(=+:/65->'>,58+?'>)=.2:+>'>*;.65.=(?(?+66,?'>+9146.<)?(>,57-=)?'?+67,>(?*93/<(?)94C6K5G;?E6K4G=<G5K4H:BB6K4J7CA9J3J8CA8J7G5K4I9BC6K4J7D<B@:H6I5K4E@9I4K5G:D<AA9I7H4K3K4I8F>:I3J6G8H8E<?B;F6K4I8D>>D7K3K5F<@C6K3K4J7E<A@>C9I4K3K4J7E<?D7J4K4J8E>=E7I4K4K6E@8K4H;>E6K3K6E@8K4K4G=<G5K4G=;I3H<<I3J8BB8J3K7D>=E5K5E><F5K4H:@D6K4I7F;BA9J3J8@D7K3J5I:>F7J3J6G:BA:H4K3K7BB8J3J7E=@B:H5K3J8AC9I5K3K7BC8J3K6E?;H4K5E@N@V@RFJOAV?RHGR@V?REMMAV?UBNLDU>UCNLCUBR@V?SDMNAV?UBOGMJESAT@V?PKDT?V@REOGLLDSBS?V>V?TCQHET>UARCSCPGJMFQAV>TCOIIOBV>V@QGKNAV>V?UBPGLKHNDT?V>V?UBPGJNBU?V>TBPHHPBT?V>VAPKCV?SFIPAV>VAPKBV?V?RHGR@V?RHFT>SGGS>UCMMCU>VBOIHP@V@PIGQ@V?SEKOAV?TBQEMLDU>UCKOBU>U@TEIQBU>UAREMLES?V>VBMMBU>UBPHJMDS@V>UCLMDT?V>VBMNCU>VAPJFS?V@PK;.D-?47=.D-?64@-C,@2;:.D,B0;91B,B0;:0B/@-D,A2:;.D,C/<5:83@/A-C,>81B,D-?2<4991A/@,D,D,A0>63B,C.?0@0=57:3>.C,B0<67</C,D->48;.C,C-B/=4986<1A,C,D,B/>57</C,C,B0=66=0B,D,C/=80C,A37>.C,C.=80C,D-?54@-D-?53A,A54A,B1::0C,C/=65>.D->75>-C,@38<.C,A0>3:91B,C19</C,C-A26>/B,B/?2:92A-C,C/;:0C,B/=58:2@-C,B19;1A-C,C/:;0B,C.=73A,D.=8</D.@48>/D-@65@.D-A3;;/D-C0<:2C,C1<:1C0@.D-B2;</D-C0=5;93A/B.D->92B-D.@3=5::2B0A-D,D-B1?73C,D/@1A1>58;4?/D-B1=77=0D-D.?59</D,D-C0>5:97<2B-D,D-C0>58=0C-D-C1>76>0C-D-D/>91D-A47>/D,D/>91D-D-@65@.D-@64B,A55B,C1;;1C,D0=76>.D.>75?.D-A39=/D-B0?4;:2C,C19=0D,C.B37?0C,C/@3;:3A-D,D0;;1C,C0>69;3A.D,C1:<2B.D,D0;<1C,D/>84A-D.>9NAW@RGJPAW@RIGS@V?SENMAW?UCNLDU?UCNMCUBS@W?TEMNAW?VBOHMKFSBT@V?QKDU?W@REOGLLDTBS?W?W?TCQIFU?VARCSCPHJMFQAV?UCOIJOBV?W@QGKNAV?V@UBPGLKIODT?V?W?UBQHJOBV?V?UCPIIPCU?W?VBPKCV?TFJQAV?VAPKCV?W@RHGS@W@RHFT?THGT?UDMMCV?VBPIHQAW@QJHQ@V?SFKOAV?TCQFMLDU?VDLOBV?V@TEIQBU?UBREMLET@V?VBNMCV?UBPHKMES@V?UDLNDT@V?VBMNCU?VAPJFT?WAPKA4J3E:=C4J3E<:F3J2F8A@4J2H6A?7H2H6A@6H5F3J2G8@A4J2I5B;A>9F5G3I2D>8H2J3E8C:??7G5G2J2J2G6D<9H2I4F6F6C;=A:D4I2H6B<=B5I2J3E:?A5J2I3H5C:?><B7G2J2J2H5D;>B5I2I2H6C<<C6H2J2I5C>6I2G9=D4I2I4C>6I2J3F;;F3J3F;9H2G;:G2H7@@6I2I5C=<D4J3D=;D4J2F9>B4I2G6D9A?7H2I7?B5I2I3H8=D6H2H5E8@?8G3J2I5AA6I2H5C;>@8F3I2H7?A7G3I2I5@A6H2I4C=9G2J4C>8*@*<04:+@)<21<*@)=/77+@)?,86.?(?-86-?,<*@)=.78+@)?,9174/=+>*@):5.>)@*</9166.=,=)@(@)>-;2/>(?+<-=-:1470;+@(>-9339,@(@*;158+@(@)?,:16538.>)@(@)?,:149,?)@(?,:32:,>)@(@+:5-@)=03:+@(@+:5-@)@)<21<*@)<20>(=11=(?-77-?(@,932:*@*:31;*@)=/59+@)>,;/76.?(?-59,@(?*>/3;,?(?+</76/=)@(@,77-?(?,:257/=*@(?-68.>*@(@,78-?(@+:40=)@*:5L>T=PDHM>T=OFDP>T=PCKK?T<S@LJAR<S@LJ@S?P=T=QBJL>T<S@MEKHCP?R>S=NIBR<T>PBMEJJBQ@Q=T<T=Q@OFCR<S>P@PANEHKDN?S<RALGGM?S<T>ODIL?T<T=S?NEIIFLAR<T<T<S?NEHL@S=T<R@MFFM@R=T<S?MI@T<QDGN>T<T?NI@T<T=PEEP=T=PFDR<QEDQ<SAKK@S<S?MGFN>T=NGEO>T=QCIL?T<R@OCKIAS<SAIM?S<S>RCGN@R<S?PCKIBQ=T<S@KK@S<S@NEHKBQ>T<SAJKAQ=T<T@JKAR<T?NGCQ=T>MIG:P9K@CI:P9KB@L9P8L>GF:P8N<GE=N8N<GF<N;L9P8M>FG:P8O;HAGD?L;M9O8JD>N8P9K>I@EE=M;M8P8P8M<JB?N8O:L<L<IACG@J:O8N<HBCH;O8P9K@EG;P8O9N;I@EDBH=M8P8P8N;JADH;O8O8N<IBBI<N8P8O;ID<O8M?CJ:O8O:ID<O8P9LAAL9P9LA?N8MA@M8N=FF<O8O;ICBJ:P9JCAJ:P8L?DH:O8M<J?GE=N8O=EH;O8O9N>CJ<N8N;K>FE>M9P8O;GG<O8N;IADF>L9O8N=EG=M9O8O;FG<N8O:IC?M8P:ID7)?(;/38)?(:10;)?(;.66*?'>+75,>'>+75,>+;(?(<-57*?'>+8063.;*=)>(94-='?);-8055-<+<(?'?(<+:1.='>);+;,9036/9*>'=,7228*>'?):047*?'?(>*904417,='?'?'>*9037+>(?'=+8119+=(?'>*94+?'</29)?'?*94+?'?(;00;(?(;1/='<00<'>,66+>'>*8219)?(920:)?(<.47*?'=+:.64,>'>,48+>'>)=.29+='>*;.64-<(?'>+66+>'>+9036-<)?'>,56,=(?'?+56,>'?*93.<(?)84E7M6I=AF7M6H?=I6M6I<DC8M5L9DC:K5L9DC9L8I6M6J;CD7M5L8F>DA<I8K7L6GB;K5M7I;F>CC;J8J6M5M6J9H?<K5L7I9I:G>AD=G8L5K:E?@F8L5M7H=BE8M5L6L8G>BA?E:J5M5M5L8G>AE8L6M5K9F??F9K6M5L8FB9M5J=@G7M5M7GB9M5M6I>>I6M6I?=K5J>=J5L:DD9L5L8F@?G7M6G@>H7M6J<BE8M5K9H<DB:K5L:BF8L5L7K;@G9K5L8I<DB;J6M5L9DD9L5L8G>AD;I7M5L:CD:J6M5L9CD:K5M8G@<J6M7FBM@V?QFIO@V?QHFR?U>RDML@V>TBMKCT>TBMLBTAR?V>SDLM@V>UANGLJERAS?U>PJDT>V?QDOFKKCSAS>V>V>SBPHET>U@QBRBOGIMFP@U>TBNHINAU>V?PFKMAU>U?TAOFKJHNCS>U>V>TAPGJNAU>U>TBOHHOBT>V>UAOJBU>SEIP@U>U@OJBU>V?RGFR?V?RGES>SGFS>TCLLBU>UAOIHP@V?PIGP@V>REJN@U>SBPEMKCT>UCKNAU>U?SDHPBT>TAQDLKDS?V>UAMMBU>TAOGJLDR?U>TCKMCS?U>UALMBT>U@OIES>V@OJ:,B+>26;,B+=42>+B*>198-B*A.97/@*A.98.@->+B*?089,B*A-;3961>-?,A*<70@*B+=0;278/?-?+B*B+?.=41@*A,>.>.<3592<,A*@/:45:-A*B+=279-B*A+@-<2764:/?*B*B*@-<36:-A+A*@.;44;.@*B*A-;7.A*?15<,A*A,;7.A*B+>33>+B+>41@*?32?*@/98.A*A-;54<,B+<53=,B*?16:-B*@.<197/@*A/7:-A*A,@05<.@*@-=0870?+B*A.99.A*A-;3690>+A*@/89/?+A*A.89.@*A,;51?*B,;7?2G1C8;A2G0C98D1G0D6>>2G0F4?=5F/F4?=4F3C1G0E6>?2G0F3@9><6D2E1G0A<5F0G1C6@8==5E3D0G/G0E4B:6F0G2C4D4A8;>7B2G0E4@::@3G0G1B8<?2G0G0F3A8=<:?5E0G0G0F3B8;@3G0G0F4A:9A3F0G0G2A<4G0D7:B2G/G2A<4G0G0C98C1G0C97E0D98E0F4>>4G/G3@:9B1G1A:9B1G0D7<@2G0E3B7>=5F0F4=@3G/F1E6:B3F/F3C6>=6E1G0G3>>4G/F3A9<>6D1G0F4=?5E1G/G3>?4F0G2A;7D0G1A<OAW@SGKPAW@RIGS@W@SFNMBW?VCNMDU?VCNMCVBS@W@TEMNAW?VBPHNKFSBUAV@QLEU?W@REPHMMETBT@W?W@TCRIFU?VASCSDQHKNGQBV?UDOIJPBV?WARGLOBW?V@VBQHLKIODT?W?W?UBQHKOBV@W?UCPIIPCU@W?VBPLCW?TGJQAW?WAQLCW?W@SHHS@W@SIGU?THGT?UDNMCV?VBPJIQAW@QJHRAW?TFLOBW?UCRFNLDU?VDLOBV?VAUEJQCU?UBSFNLET@W?VCNNCV?VBQHKNES@W?VDMNDT@W?VCMNDU?VBPJFT@WAPL?1G0C7;@1G0B97C0G/C6>=2G/F3><4E/F3>=3E2C0G/D5=>1G/F2@8>;6C2D1F/A<5E/G0B5@7<=4D2D0G/G0D3B96E/F1C3C3A8:>7A1F/E4?9:?2F/G0B7<?2G/F0E2A7<;9?4D/G/G/E2A8;?2F0F/E3@99@3E/G/F2@<3F/D6:A1F/F1@<3F/G0C88C0G0C96E/D87D/E4>=3F/F2@:9A1G0A:8B1G/D6;?2G/E3A6><4E/F4<?2F/F1E5:A3E/E2B5=<5D0G/F3>>3F/F2@8;>5C0F/E4=>4D0G/F3=>3E/F2@:6D/G1@<9+A*=15:+A*=32=+A*=088,A*@-97.@)@-97.@-=*A*>/79,A)@-:2850>,?+@*;6/?*A+=0:277/>->*A)A*>-<30?)@,=.>.;2581<,A)?.:44:-@)A+<269,A)A*@-;26639.?*A)A*@-;259-@*A)?-;33;-?*A)@,;6-A*>14;,A)A,;6-A)A*=32=*A*=31?)>22>)@.88.@)A,:43;+A+;42<+A*>06:,A*?-<086/@)@.6:-@)@+?04;-?)@,=0870>*A)A-88-@)@-;258/>+A)@.78.?*A)A-89.@)A,;50>*A+:6L>T>PDHM>T=PFEP>T=PCKK?T=S@LJBS<SALJAS@P>T=QBKL?T=S@MEKHCQ?R>S=NIBR=T>PCMEJJBQ@Q=T<T=R@OFCR<S?PAQANEHKDO?T<RAMGGM@T<T>OEIL?T<T=S@NEJIFLAR=T<T=S@NEHL@S=T<R@NFFN@R=T<T?NIAT=QDGN?T<T?NI@T<T=PFEP>T=PFDR<QEEQ<SAKKAS<T@MGFN>T>NGEO>T=QCIM?T=R@OCKJBS<SAIM@S<S>RCGO@R<S?PCKJCQ=T<T@KK@S<S@NFHKBQ>T<SAJKBR=T<T@KLAS<T?NHDQ=T>NIG9O8K?CH9O8JA?K9O8K>FE:O7N;GE<M7N;GE;N:K8O8L=EG9O7N;H@FC>K:M9N8ID=M7O9K=H@EE=L;L8O7O8L;JA>M7N9K;K<I@CF?I:N7M<GBBH:N7O9J?DG:O7N8N:I@DCAG<L7O7O7N:I@CG;N8O7M;HAAH;M8O7N:HD;O7L?BI9O7O:ID;O7O8K@@K8O8KA?M7L@?L7N<FF;N7N:HBAI9O8IB@J9O8L>DG:O7M;J>FD<M7N<DH:N7N9M=BI;M7N:K>FD=L8O7N;FF;N7N;I@CF=L9O7N<EF<L8O7O;EF<M7O:IB>L8O9HD7)?(;/38)?(:1/;)?(;.65*?'>+75,='>+75+>*;(?(<-57)?'>+8063.;*=)>(94-='?);-8055-<+<(?'?(<+:1.='>);+;,9036/9*>'=,7228*>'?):/47*?'>(>*904317,<'?'?'>*9037+>(?'=+8118+=(?'>*84+?'</29)?'?)94+?'?(;00;(?(;1/='<0/<'>,66+>'>*8219)?(920:)?(<.47*?'=+:.64,='>,48*>'>)=-29+='>*;.64-<(?'>+66+>'>+9036-<)?'>,56,<(?'?+56,='?*92.<(?)84H:P9L@DI:P9LBAL:P9L?GG;P8O<HF=O8O<HF=O<L9P9M>FH;P8O<IAGD?M;N:O9JE>N8P:L>IAFF>M<M9P8P9M<KB?N8O;L<L=JADG@J;P8N=HCCI;O8P:KAEH;P8P9O;JAEEBH=N8P8P8O<JADH<O9P8N<IBBJ<N9P8O;JE<P8M@CJ:P8P;JE<P8P9LAAL9P9LB@N8MAAM8O=GG<O8O;ICBJ:P9JCAK:P9M?EH;P8N<K?GE>O8O=EI<O8O:N?CJ<N8O;L?GE>M9P8O<GG<O8O<JADG>M:P8O=FG=N9P8P<FG=O8P;JD?M9P:IEK=S<OCGL=S<NEDO=S<OBJJ>S;R?KI@R;R?KI@R?O<S<PAIK>S;R?LDJGBO>Q=R<MHAQ;S=OALDIIAP?P<S;S<P?NEBQ;R=O?O@MDGJCM>R;Q@KFFL>R;S=NDHK>S;S<R>MDHHEK@Q;S;S;R>MDGK?R<S;Q?LEEM?Q<S;R>MH?S;PCFM=S;S>MH?S;S<ODDO<S<OECQ;PDDP;R@JJ?R;R>LFEM=S<MFDN=S<PBHK>S;Q?NBJH@R;R@HL?R;R=QBFM?Q;R>OBJHAP<S;R?JJ?R;R?MDGJAP=S;R@IJ@Q<S;S?IJ@R;S>MGBP<S=LH8*@)<039*@);20<)@(<.76+@(?,75->(?,76,>+<)@(=.67*@(?+9174/<+=*?(:4.>(@);.9056-=+=)@(@(=,:2/>(?*<,<,:1370:*?(>,8238+?(@);057+@(?)>+:05428-=(@(@(>+:148+?(?(>,9229,>(@(?+95,?(=/3:*?(?*95,?(@)<11<)@)<2/>(=10=(>-66,?(?+932:*@):31;*@(</48*@(=,:/75->(?-58+?(?)>.3:,>(>+;.65.=)@(?,77,?(>+9146.<)?(>-57-=)?(?+67,>(?*93/=(@*94C6K5G;?E6K4G=<G5K4H:BB6K4J7CA9J3J8CA8J7G5K4I9BC6K4J7D<B@:H6I5K4E@9I4K5G:D<AA9I7H4K3K4I8F>:J3J6G8H8E<?B;F6K4I8D>>D7K3K5F<@C6K3K4J7E<A@>C9I4K3K4J7E<?D7J4K4J8E>=E7I4K4K6E@8K4H;>E6K3K6E@8K4K4G=<G5K4G=;I3H<<I3J8BB8J3K7D>=E5K5E><F5K4H:@D6K4I7F;BA9J3J8@D7K3J5I:>F7J3J6G:BA:H4K3K7BB8J3J7E=@B:H5K3J8AC9I5K3K7BC8J3K6E?;H4K5E@N@V?RFJO@V?QHFR?V?REMLAV>UBNLCT>UBNLBUAR?V?SDLM@V>UAOGMJERAT@U?PKDT>V@RDOGLLDSBS?V>V?SBQHET>U@RBRCPGJMFPAU>TCNIIOAU>V@QFKNAV>U?UAPGKJHNCS>V>V>UAPGJNAU?V>TBOHHOBT?V>UAOKBV>SFIP@V>V@PKBV>V?RGGR?V?RHFT>SGFS>UCMMBU>UAOIHP@V?PIGQ@V?SEKNAV>TBQEMKCT>UCKOAU>U@TDIPBT>UAREMKDS?V>UBMMBU>UBPGJMDR@V>UCLMCS?V>VBLMCT>VAPIES?V@OK:-C,>36<-C,>53?,B+?1:9-C+A/:80A+A/:9/A.?,C+@19:-C+B.;4972?.@,B+=70A+C,>1;3880@.?+C+C+@/=52A+B->/?/<4692=-B+A/;56;.B+C,=37:-B+B,A.<3875;0@+B+C+A.=46;.B+B+A/<55</A+C+B.<7/B+@26=-B+B-<7/B+C,>43?,C,>42@+@43@+A099/B+B.<54=-C,=64=,B+?27;-B+@/=2980A+B08;.B+B,@15=.A+A.>1981@,B+B.:9/B+A.<4791?,B+A08:0@,B+B.9:/A+B-<62@+C-<7>0F/B6:?0F/A86B/F/B5=<1F.E2=<3D.E2=<2E1B/F/C4<=0F.E1?7=:5B1D0E/@;4D.F/A4?7<<4C1C/F.F/C2A85D.E0B2B3@7:=6@1E.D3>89?1E.F0A6;>1F.E/E1@7;:8>3C.F.F.D1@7:>1E/F.D2?88?2D/F.E1?;2F.C69@0F.F0@;2F.F/B77B/F/B86D.C76C.D3=<2E.E1?98@0F/@97A0F.C5;>1F.D2A5=;3D.E3;>1E.E0D49@2D.D1B5=;4C/F.E2==2E.E1?7:=4B/F.E3<=3C/F.E2<=3D.E1?95C/F0?;OAW@SGKPAW@RIGS@W@SFNMBW?VCNMDU?VCNMCVBS@W@TEMNAW?VBPHNKFSBUAV@QLEU?WAREPHMMETBT@W?W@TCRIFU?VASCSDQHKNGQBV?UDOIJPBV?WARGLOBW?V@VBQHLKIODT?W?W?UBQHKOBV@W?UCPIIPCU@W?VBPLCW?TGJQAW?WAQLCW?W@SHHS@W@SIGU?THGT?VDNMCV?VBPJIQAW@QJHRAW?TFLOBW?UCRFNLDU?VDLPBV?VAUEJQCU?VBSFNLET@W?VCNNCV?VBQHKNESAW?VDMNDT@W?VCMNDU?VBQJFT@WAPL@2H1D8<A2H1D:9D2H1D7??3H1G4@>6G0G5@>5G4D1H1E6>@3H1G4A9?<7E3F2G1B=6F1H2D7A9>>6E4E1H0H1F4C:7F0G3D5E5B9<?8C3H0F5A;;A4G0H2C9=@3H0H1G4B9>=:@5F1H0H1G4B9<@4G1H0F4B::B4F1H0H3B=5H1E8;B3H0H3B=4H0H1D:9D2H1D:8F0E99E0G5??5G0H3A;:B2H2B;9C2H1E7=A3H1F4C7?>6G0G5=A4G0G2F7;C4F0G3D7?>7E1H0H4??4G0G4B:<?6E2H0G5>?6F1H0H4?@5G0H3B<7E1H2A=8+A*<14:+A*<31=*@)=/87+A)?-86.?)?-87-?,=*A)>/78+A)@,92750=,>*@);5/?)A*</:166.>,=)A)A)>-;30?)@+<-=-:2481;+@)?-9349,@)A*;168,@)@*?,:16539.>)@)A)?,;259,@)@)?-:33:-?)A)@,:5-@)>04;+@)@+:5-@)A*=21=*A*=20>)>21>)?.77-@)@,:43;+A*;42;+@)=059+@)>-;086.?)@.69,@)@*>/3;-?)?,</76/>*A)@,88-@)?,:257/=*@)?.68.>*@)@,78-?)@+:40>)A+:5L>T=PDHM>T=OFDP=T=PCKJ?T<S@KJAR<S@KJ@R?P=T<QBJK>T<S?MEKHCP?R>S=NIBR<T=OBMDIJAQ?Q=T<T=Q@OFCR<S>P@P@NEHKDN?S<RALFGL?S<T>ODIL?T<S=R?NEIHFLAQ<T<T<R?NEHL?S=S<R@MFFM@R<T<S?MI@T<QDGN>T<T>NI@S<T=PEEP=T=PFDR<QEDQ<RAKJ@S<S?MGFN>T=NGEO>T<QCIL?T<R@OCKIAR<SAIL?S<S>RBGN@R<R?OCJIBQ=T<S@KK@S<S?MEHKBP=T<SAJKAQ=T<S@JK@R<S?MGCQ=T>MIG:P9K@CI:P9KB@L9O8L>GF:P8N<GE=N8N<GF<N;L9P8M>FG:P8O;HAFD?L;M9O8JD=N8P9K>H@EE=M;L8P8P8M<JB?N8O:K<L<IACG?J:O8N<HBCH;O8P9J@DG;O8O9N;I@EDBH=M8O8P8N;JADH;O8O8N<IBBI<N8P8O;ID<O8M?CJ:O8O:ID<O8P9LA@L9P9LA?M8MA@M8N=FF<O8O;ICAJ:P9JCAJ:O8L?DH:O8M<J?FE=N8O=EH;O8O9M>BJ;N8N;K>FE>M9P8O;GG<O8N;IADF>L9O8N=EG=M9O8O;FG<N8O:IC?M8P:ID7)?(;/38)?(:1/;)?(;.65*?'>+75,='>+75+>*;(?(<-56)?'>+8063.;*=)>(94-='?);-8055-<+<(?'?(<+:1.='>);+;,9036/9*>'=,7228*>'?):/47*?'>(>*904317,<'?'?'>*9037*>(?'=+8118+=(?'>*84+?'</29)?'?)94+?'?(;00;(?(;1/='<0/<'>,66+>'>*8219)?(920:)?(<.47*?'=+:.64,='>,48*>'>)=-29+='>*;.64-<(?'>+66+>'>+9036-<)?'>,56,<(?'?+56,='?*92.<(?)84G9O8K?CH9O8JA?K9O8K>FE:O7N;GE<M7N;GE;N:K8O8L=EF9O7N;H@FC>K:M9N8ID=M7O9K=H@EE=L;L8O7O8L;JA>M7N9K;K<I@CF?I:N7M<GBBH:N7O9J?DG:O7N8N:I@DCAG<L7O7O7N:I@CG:N8O7M;HAAH;M8O7N:HD;O7L?BI9O7O9ID;O7O8K@@K8O8KA?M7L@?L7N<FF;N7N:HBAI9O8IB@J9O8L>DG:O7M;J>FD<M7N<DH:N7N9M=BI;M7N:K>FD=L8O7N;FF;N7N;I@CF=L9O7N<EF<L8O7O;EF<M7O:IB>L8O9HDL>T=PDHM>T=PFEP>T=PCKK?T=S@LJBS<SALJAS@P>T=QBKL?T=S@MEKHCQ?R>S=NIBR=T>PCMEJJBQ@Q=T<T=R@OFCR<S?PAQANEHKDO?T<RAMGGM@T<T>OEIL?T<T=S@NEJIFLAR=T<T=S@NEHL@S=T<R@NFFN@R=T<T?NIAT=QDGN?T<T?NI@T<T=PFEP>T=PFDR<QEEQ<SAKKAS<T?MGFN>T>NGEO>T=QCIM?T=R@OCKJBS<SAIM@S<S>RCGO@R<S?PCKJCQ=T<T@KK@S<S@NFHKBQ>T<SAJKBR=T<T@KLAS<T?NHCQ=T>MI9+A*=15:+A*<31=*A*=087,A)@-87.?)@-87-@,=*A*>/78+A)@,:2850=,?+@*;6/?)A*</:277/>,>*A)A*>-<30?)@+=-=.;2581;,@)?.9349,@)A+<169,A)@*@,;26539.>)A)A)?,;259,@*A)?-:33:-?*A)@,:6-A)>14;+A)A+;6-A)A*=22=*A*=31?)>21>)?.87-@)@,:43;+A*;42<+A)>069,A)?-<086.?)@.69,@)@+?/4;-?)?,=086/>*A)@-88-@)@,:258/=*A)@.78.>*A)@-78.?)@,:40>*A+:6@2H1D8<A2H1C:8D1H0D7?>3H0G4?>5F0G4?>4F3D1H0E6>?2H0G3A9?<7D3E2G1B=6F0H1C6A8=>5E3E1H0H1E4C:7F0G2D4D4B9;?8B2G0F5@:;@3G0H2C8=@3H0G1F3B9=<:@5E0H0H0F3B9<@3G1G0F4A::A4F0H0G3A=4G0E7;B2H0G2A=4G0H1D99D1H1D:7F0E98E0F5?>4G0G3A;:B2H1B;9C2H0E7=@3H0F4B7?=5F0G5=@3G0G2F6;B4F0F3C6>=6E1H0G4??4G0G3A9<?6D1H0F5>?5E1H0G4>?4F0G3A;7E1H2A=OAW@SGKPAW@RIGS@W@SFNMBW?VCOMDU?VCOMCVBS@W@TEMNAW?VBPHNKFSBUAV@QLEU?WASEPHMMETCT@W?W@TCRIFU?VASCSDQHKNGQBV?UDOJJPBV?WARGLOBW?V@VBQHLKIODT?W?W?VBQHKOBV@W?UCPIIPCU@W?VBPLCW?TGJQAW?WAQLCW?W@SHHS@W@SIGU?THGT?VDNNCV?VBPJIQAW@QJHRAW@TFLOBW?UCRFNLDU?VDLPBV?VAUEJQCU?VBSFNLET@W?VCNNCV?VCQHKNESAW?VDMNDT@W?WCMNDU?WBQJFT@WAPL?1G0C7;@1G0B97C0G0C6>=2G/F3>=4E/F3>=3F2C0G0D5=>1G/F2@8>;6C2E1F0A<5E/G1B5@8==5D2D0G/G0D3B96E/F1C3C4A8;>7A2F/E4?9:@2F/G1B7<?2G/F0F2A8<;9?4D/G/G/E2A8;?2F0G/E3@99@3E0G/F2@<3G/D7:A1G/G1A<3G/G0C88C0G0C97E/D87D/F4>=3F/F2@:9A1G0A:8B1G/D6<?2G/E3B6><4E/F4<@2F/F1E5:A3E/F2C6><5D0G/F3>>3F/F2A8;>5C1G/F4=>4D0G/F3=>4E/G2A:6D0G1@<9,A+=15;,A*=32=+A*>088,A*@-97/@)@.97.@-=+A*?/89,A*@-:2860>,?+A*;6/?*A+=0:277/?->*A)A*?.<40@)A,=.>.;2581<,A*?.:44:-A)A+<269,A)A*@-;27649/?*A)A*@-;25:-@*A*@.;43;-@*A*A,;6.A*>14;,A)A,;6.A*A*=32=+A*=31?)>22?)@.88.@)A-:43;+A+;42<+A*>06:,A*?-<187/@)@.6:-A)@+?04<-@)@,=0870>*A)A-88.@)@-;3680>+A)@.79/?+A)A-89.@)A,;51>*A+;6M?U>QEHN?U>PGEQ>U=QCLK@U=TALJBS=TALKAS@Q>U=RCKL?U=T@NFLIDQ@R>T=OICS=U>PCNEJKBR@R>U=U=RAOGDS=T?QAQAOFHLEO?T=SAMGHM@T=U>PEJL@U=T>S@OEJIGMBR=U=U=S@OFIM@T=T=SANGGNAS=U=T@NJAT=RDHO?T=T?NJAT=U>QFFQ>U>QGDS=RFER=SBKKAT=T@NHGO?U>OHFP?U=QDIM?U=RAODLJBS=TBJM@T=T>SCHOAS=S@PCKJCR>U=TALLAT=S@NFIKCQ>T=SBJLBR>T=T@KLAS=T?NHDR=U?NIF8N8J>BH9N7J@?J8N7K=EE9N7M:FD<M6M;FD;M:J8N7K<EF9N7M:G?EB=K9L8N7HC<L7N8J=G?DD<K:K7N6N7L;I@=L6M9J;K;H?BE>I9N6L;GAAG:N6N8I?CF9N6N7M:H?DCAF<L7N6N7M:H?BG:M7N6M:HA@H:L7N6N9HC;N7K>AH9N6N9HC;N7N7J@?J8N7J@>L6K??K6M;EE;M6N:GA@H8N8HA?I8N7K=CG9N7L:I=ED<M6M;CG:N6M8L=AI:M6M9J=ED=K7N6N:EE;M6M:H@CE<K8N6M;DF<L8N6N:EF;M6N9HB>K7N8HC7)?(;/38)?(:1/;)?(;.66*?'>+75,='>+75+>*;(?(<-57)?'>+8063.;*=)>(94-='?);-8055-<+<(?'?(<+:1.='>);+;,9036/9*>'=,7228*>'?):/47*?'?(>*904417,<'?'?'>*9037+>(?'=+8118+=(?'>*84+?'</29)?'?*94+?'?(;00;(?(;1/='<0/<'>,66+>'>*8219)?(920:)?(<.47*?'=+:.64,>'>,48*>'>)=-29+='>*;.64-<(?'>+66+>'>+9036-<)?'>,56,<(?'?+56,='?*92.<(?)84H:P9L@DI:P9KBAL:P9L?GG;P8O<HF=O8O<HF=O<L9P9M>FH;P8O<IAGD?L;N:O9JE>N8P:L>IAFF>M<M9P8P9M<KB?N8O;L<L=JADG@J;P8N=HCCI;O8P:KAEH;P8P9O;JAEEBH=N8P8P8O<JADH<O9P8N<IBBJ<N9P8O;JE<P8M@CJ:P8P;JE<P8P9LAAL9P9LB@N8MAAM8O=GG<O8O;ICBJ:P9JCAK:P9M?EH;P8N<K?GE>O8O=EI<O8O:N?CJ<N8O;L?GE>M9P8O<GG<O8O<JADG>M:P8O=FG=N9P8P<FG=O8P;JD?M9P:IEK>S=ODGM>S<OEDO=S<PBJJ>S<R@KIAR;R@KI@R?O=S<QAJK>S<R?LDJHBP>Q=S<MHAQ<S=OBLDIIAQ?P<S;S<Q@NFBR;S>O@P@MDGJCN>S<Q@LFFL?S<S=NDHK>S;S<R?MDIHFKAQ<S;S<R?MDGL?R<S<R@MFEM?R<S<S>MH@S<PCFM>S;S>MH@S<S<OEDO=S<OECQ;PDDQ;R@JJ@R;S?LFEM=S=MFDN=S<PBHL>S<Q?NCJIAR;R@HL?S;R=QBFN?R;R>OBJIBP<S;S?JJ@R;R?MEHJBP=S<R@IKAQ=S;S?JK@R;S>MGCP<S=MH8*@)<049*@);21<*@)</77+@(?,86-?(?,86-?,<)@)=.68+@(?,9174/<+>*?):5.>(@*<.9166.=,=)@(@)=,;2/>(?+<,<-:1470:+@(>-8339+?(@*;158+@(@)?+:15528->(@(@(?,:148,?)@(>,922:,>)@(?+:5,@(=03:*@(@+:5,@(@)<11<)@)<20>(=11=(?-77,?(?+932:*@):31;*@)=/58+@(>,;/75.?(?-59,?(?*>/3:,>(?+</75.=)@(?,77,?(?,:147.=*@(?-67->)@(@,67-?(@+:4/=)@*95B4J3F:>C4J3E<:F3J3F9A@5J2I6A@7H2I6A@6H5F3J3G8@A4J2I5C;A>9F5H4I3D?8H2J3E8C:@@8G5G3J2J3G6E<9H2I4F6F7D;>A:D5I2H7B<=B5I2J4E:?B5J2I3H5D;?><B7G2J2J2H5D;>B5I3I2H6C<<C6H3J2I5C?6J2G:=D4J2J4D?6I2J3F;;F3J3F<:H2G;:G2H7A@6I2I5C=<D4J3D=;E4J2G9?B5J2H6E9A?7H2I7?B5I2I4H8=D6H2H5E9@?8G3J2I6AA6I2I5C;>A8F3J2I7@A7G3J2I6@A6H2I5C=9G3J4C?NAW@RGJPAW@RIGS@V?SENMAW?UCNLDU?UCNMCUBS@W?TEMNAW?VBOHMKFSBT@V?QKDU?W@REOGLLDTBS?W?W?TCQIFU?VARCSCPHJNFQAV?UCOIJOBV?W@QGKNBV?V@UBPGLKIODT?V?W?UBQHJOBV?V?UCPIIPCU?W?VBPKCV?TFJQAV?VAPKCV?W@SHGS@W@RHFT?THGT?UDMMCV?VBPJHQAW@QJHQAV?SFKOAV?TCQFMLDU?VDLOBV?V@TEIQBU?UBREMLET@W?VBNNCV?UBPHKMES@V?UDLNDT@V?VBMNCU?VAPJFT?WAPK</E.@58>/D.@65A.D-A3<;/E-C1<:2C-C1<;1C0@.E-B3;</E-C0=6;93A0B.D->92C-D.@3=5::2B0A-E-E-B1?74C-D/@1A1>58;4?/D-B1=78=0D-D.?59</D-D.C0>5:97<2B-D-E-C0?58=0D-D-C1>77>0C-E-D0>91D-A47?/D-D/>91D-E-@65A.E-@64B-A65B-C1;;1D-D0=76?/D.>86?.D-A49=/D-B0?4;:2C-D2:=0D-D.B37?0C-C0@3;:3B.D-D0;;1D-C0>69;3A.D-C1:<2B.D-D0;<1C-D/>84B-E/>9;.C-?47=.C,?54?-C,@2::.C,B0;91B+B0;90B/?-C,A1:;.C,B/<4:82@.A-C,=81A,C-?2<4991A/@,C+C,A0>62B+C.?0@0=47:3>.C,A0<66</C,C->48;.C+C,B/=4986;1A,C+C,B/=47</B,C,B0=65=/B,C,C.=80C,@36=.C+C.=80C,C,?54?-C,?53A+@44A+B0::0B+C/<65=-C-=64>-C,@28<.C,A/>3:91B+B08</C+B-A26>/B+B.?2:92@,C+C/::0B+B/=58:2@-C+B09;1A-C+C/:;0B+C.=73@,C-=8N@V?RFJO@V?RHGR@V?REMMAV>UBNLCU>UBNLCUBR?V?SDLNAV>UBOGMJESAT@U?PKDT?V@RDOGLLDSBS?V>V?SBQHET>UARCSCPGJMFPAV>TCNIIOAU>V@QGKNAV>V?UBPGKKHNCT?V>V>UBPGJNBU?V>TBOHHPBT?V>UAPKBV?SFIP@V>VAPKBV>V?RGGR?V?RHFT>SGGS>UCMMCU>UAOIHP@V@PIGQ@V?SEKOAV>TBQEMKDU>UCKOBU>U@TEIPBT>UAREMKES?V>UBMMBU>UBPGJMDS@V>UCLMCT?V>VBMNCU>VAPJES?V@OKC6K5G<?E6K4G=<H5K4H:BB6K4J8CA9J4J8CA8J7G5K4I:BC6K4J7D=B@:H6I5K4E@9J4K5G:D<AA9I7H4K3K4I8F>:J4K6G8H8E<?B;F6K4I8D>>D7K4K5F<@C6K4K4J7E<A@>C9I4K4K4J7F<?D7K4K4J8E>=E7J4K4K6E@8K4H;>F6K3K6E@8K4K4G=<G5K4G=;I4H=<I4J8BB8K3K7D>=F5K5E>=F5K4H;@D6K4I7F;BA9J4J8AD7K3J5I:>F7J3J7G:BA:I5K4K7BB8K4J7E=@B:H5K4J8AC9I5K4K7BC8J4K6E?;H4K5E@7*?);039*?(;10<)?(<.66*?(>,75->'>,75,>+;)?(=.67*?(>+8164.<*=)?(94->(?);.8055-=+<(?'?(=,:2.>(?*;,<,9036/:*?(=,8228+?(?):047*?(?(>+905427-=(?(?(>+:038+?(?(>,9219+>(?(?*94,?(</2:*?'?*94,?(?(;10;)?(;1/=(<10=(>,66,>'?+821:)?)921:)?(</48*?(=+:/65->'>,58+?'>)=.2:+>'>+;.65.=)?(?+66,?'>+9146.<)?(>,57-=)?'?+67,>(?*93/<(?)94J<R;NBFK<R;MDBN;R;NAIH=R:Q>IH?P:Q>IH>P=N;R;O@HI<R:Q=KCIFAN=P<Q;LG@P:R;M@KBHH?O=O;R:R;O>MDAP:Q<N>N>LCFIBL=Q:P?JDEJ=Q:R<MBGJ=R:Q;P=LCGFDJ?O:R:R:P=LCFJ=Q;Q:P>KDDK>P:R:Q=KG>R:OBEL<R:R<LG>Q:R;NCCN;R;NDBP:OCBO:P?IH>Q:Q=KEDL<R;LECM<R:OAGJ=R:P>MAIG?P:Q?GJ=Q:Q<P@EL>P:P=MAHG@O;R:Q>II>Q:Q=KCFI@N;R:Q?HI?O;R:Q>HI>P:Q=KEAO;R<KGJ<R;NBFK<R;MDBN;R;NAIH=R:Q>IH?P:Q>IH>Q=N;R;O@HI<R:Q=KCIFAN=P<Q;LG@P:R;M@KBHH@O=O;R:R;O>MDAP:Q<N>N?LCFIBL=Q:P?JDEJ=Q:R<MBGJ=R:Q;Q=LCGFDJ?O:R:R:P=LCFJ=Q;R:P>KDDK>P;R:Q=KG>R:OBEL<R:R<LG>R:R;NCCN;R;NDBP:OCBO:P?IH>Q:Q=KEDL<R;LECM<R:OAGJ=R:P>MAIG?P:Q?GJ=Q:Q<P@EL>P:P=NAIG@O;R:Q>II>Q:Q=KCFI@N;R:Q?HI?O;R:Q>HI?P:Q=KEAO;R<KG7*?);/39*?(;10;)?(<.66*?(>+75->'>,75,>+;)?(=-67*?(>+8064.<*=)?(94-=(?);.8055-=+<(?'?(=,:2.='>*;,<,9036/:*?(=,8228+?'?):047*?'?(>+905427-=(?'?(>+9038+>(?(>+9219+=(?(?*94,?(</29*?'?*94,?(?(;10;)?(;1/='<00='>,66,>'?+8219)?)920:)?(<.48*?(=+:.65->'>,48+?'>)=.2:+>'>*;.65.<(?'?+66,>'>+9146.<)?'>,57-=)?'?+67,>'?*93/<(?)94D6L6H<@E7L5H>=H6L5H;CC7L5K8DB:K4K9DB9K8H6L5I:CD7L5K8E=C@;I7J6L5FA:J5L6H;E=BB:I8I5L4L5J9G>;J4K7H9I9F=@C<G7L4J9E??E8L4L6G=AD7L4L5K8F=BA?D:J5L4L5K8F=@E8K5L4J8F>>F8J5L4L7FA9L5I<?F7L4L7FA9L5L5H>=H6L5H><J4I==I4K9CC9K4L8E?>F6L6F?=G6L5I;AE7L5J8G;CB:K4K9AE8L4K6J;?G8K4K7H;CB;I5L4L8CC8K4K8F>AC:I6L4K9BC:J5L4L8CD9K4L7F@<I5L6FAM@V?QFIO@V?QHFR?U>RDML@V>TBMKCT>TBMLBTAR?V>SDLM@V>UANGLJERAS?U>PJCT>V?QDNFKKCSAR>V>V>SBPHET>U@QBRBOGILEP@U>TBNHINAU>V?PFJM@U>U?TAOFKJHNCS>U>V>TAPGINAU>U>TBOHHOBT>V>UAOJBU>SEIP@U>U@OJBU>V?QGFR?V?QGES>SGFS>TCLLBU>UAOHGP@V?PIGP?U>REJN@U>SBPELKCT>UCKNAU>U?SDHPAT>TAQDLKDS?V>UAMLBU>TAOGJLDR?U>TCKMCS?U>UALMBT>U@OIES>V@OJ9,B+=25;,B+=42>+A*>098,B*@.97/@*@.98.@->+B*?089,B*A-:3861>-?+A*<6/@*B+=0;277/?->*B*B*?.<41@*A,=.>.;3591<,A*@.:45:-A*B+<269-A*A+@-;2764:/?*A*B*@-<36:-A*A*@.;44;.@*B*A-;6.A*?15<,A*A,;6.A*B+>32>+B+>31?*?32?*@/88.A*A-;54<,B+<53<,A*>16:,A*?.<197/@*A/7:-A*A+?04<-@*@-=0870?+B*A-99.A*@-;3680>+A*@/79/?+A*A-89.@*A,;51?*B,;6@2H1D8<A2H1C:8D1H0D7?>3H0G4?>5F0G4?>4F3D1H0E6>?2H0G3A9?<7D3E2G1B=6F0H1C6A8=>5E3E1H0H1E4C:7F0G2D4D4B9;?8B2G0F5@:;@3G0H2C8=@3H0G1F3B9=<:@5E0H0H0F3B9<@3G1G0F4A::A4F0H0G3A=4G0E7;B2H0G2A=4G0H1D99D1H1D:7F0E98E0F5?>4G0G3A;:B2H1B;9C2H0E7=@3H0F4B7?=5F0G5=@3G0G2F6;B4F0F3C6>=6E1H0G4??4G0G3A9<?6D1G0F5>?5E1H0G4>?4F0G3A;7E1H2A=OAW@SGKPAW@RIGS@W@SFNMBW?VCNMDU?VCNMCUBS@W@TEMNAW?VBPHNKFSBUAV@QLEU?W@REPGMMDTBT@W?W@TCRIFU?VASCSCQHKNGQBV?UDOIJOBV?WARGLOBW?V@UBQHLKIODT?W?W?UBQHKOBV@V?UCPIIPCU?W?VBPLCW?TGJQAW?WAQLCV?W@SHHS@W@SIGU?THGT?UDNMCV?VBPJIQAW@QJHRAW?TFLOBW?UCRFNLDU?VDLOBV?VAUEJQCU?UBRFMLET@W?VCNNCV?VBPHKNES@W?VDMNDT@W?VCMNCU?VBPJFT@WAPL=/E.A59>/E.A76A/E.A4<<0E-D1=;2D-D1=;2D1A.E.B3;=0E-D1>6<94B0C/D.?:3C.E/A3>6;;3B1B.E-E.B1@74C-D0A2B2?69<5?0E-C2>88>1D-E/@6:=0E-E.D1?6::7=2C.E-E-D1?69=1D.E-C1>77?1C.E-D0?:1E.B58?0E-E0?:1E-E.A66A.E.A75C-B66B-D2<<2D-D0>87?/E/?86@/E.B4:>0E.C1@4<:3D-D2:>1D-D/C48?1C-D0A4<:4B.E-E1<<1D-D1?69<3B/E-D2;<2C.E-E1<=2D-E0?94B.E/>:;-C,?37<-C,?54?-C,?2::.C+B/;90B+B/;90B/?,C,@19;.C+B/<4:72@.A-B,=81A,C-?1<4991@/@,C+C,@/>52A+B.?0@0=47:3=.C+A0<66</B+C->48;.C+C,B/=4885;0A,C+C+B/=47;/B,C+A/<55=/A,C+B.=8/C,@36=.C+C.=8/C+C,?54?,C,?53A+@44@+B0::0B+B.<65=-C-=64>-C,@28<.C,A/>2:81B+B08</B+B-A26=/A+B.?2:82@,C+C/::/B+B/=47:1@-C+B09:0A,C+C/:;0B+C.=72@,C-<8N@V@RFJOAV?RHGR@V?REMMAV?UBNLDU>UCNLCUBR@V?SDMNAV?UBOGMJESAT@V?PKDT?V@REOGLLDSBS?V>V?TCQHET>UARCSCPGJMFQAV>TCOIIOBV>V@QGKNAV>V?UBPGLKHNDT?V>V?UBPGJNBU?V>TBPHHPBT?V>VAPKCV?SFIPAV>VAPKBV>V?RHGR@V?RHFT>SGGS>UCMMCU>VBOIHP@V@PIGQ@V?SEKOAV?TBQEMLDU>UCKOBU>U@TEIQBU>UAREMLES?V>VBMMBU>UBPHJMDS@V>UCLMDT?V>VBMNCU>VAPJFS?V@PKB5K4F;>D5K4F=;G4J3G9BA5K3I7B@8I3I7BA7I6G4K3H9AB5K3J6C<A?:G6H4J3E?8I3K4F9C;@@8H6G3K3K3H7E=:I3J5F7G7D<>A:E5J3I7C=>C6J3K4E;?B5J3J4I6D;@?=C8H3J3K3I6E<>C6J3J3I7D==D7I3K3J6D?7J3H:>E5J3J5D?7J3K3F<;G4K4F<:H3H<;H3I8AA7J3J6D=<E5K4E><E4J3G:?C5J3H7E:A@8I3J8@C6J3J4H9=E6I3I6F9A@9H4J3J6BA7J3I6D<?A9G4J3I8@B8H4J3J6AB7I3J5D>:H3K5D?8*@)<049*@);20<)@)</76+@(?,86->(?,86,?+<)@)=.67*@(?+9174/<+>*?):5.>(@*<.9166.=,=)@(@)=,;2/>(?*<,<-:1470:+?(>-8339+?(@*;058+@(?)?+:15428-=(@(@(?+:148+?)@(>,9229,>)@(?+95,@(=03:*@(@*:5,@(@)<11<)@)<20>(=10=(?-77,?(?+932:*@):31;*@)=/58+@(>,;/75->(?-59+?(?*>.3:,>(?+</75.=)@(?,77,?(?,:147.<*@(?-67-=)@(@,67->(@+:3/=)@*95K>S=ODGM>S<OEDP=S<PBJJ>S<R@KIAR;R@KI@R?O=S<QBJK>S<R?LEJHBP>Q=S<MHAR<S=OBLDIIAQ?P<S;S<Q@NFBR<S>O@P@MDGJCN>S<Q@LFFL?S<S=NDHK>S<S<R?MDIHFKAQ<S<S<R?NDGL?S<S<R@MFEM?R<S<S>MH@S<PCFN>S;S>MH@S<S<OEDO=S<OECQ<PEDQ<R@JJ@R;S?LFEN=S=MFEN=S<PCHL>S<Q?NCJIAR;R@IL?S;R=QBFN?R;R?OBJIBQ=S<S?JJ@S;R?MEHJBP=S<R@IKAQ=S;S?JK@R<S>MGCP<S=MHH:P9L@DI:P9KB@L:P9L?GF;P8O<HF=N8O<HF<O;L9P9M>FH:P8O<IAGD?L;N:O9JE>N8P:L>IAFF>M<M9P8P9M<KB?N8O:L<L=JADG@J;O8N=HCCI;O8P:K@EH;P8O9O;JAEDBH=M8P8P8O;JADH<O9P8N<IBBI<N9P8O;IE<P8M@CJ:P8P;JE<P8P9LAAL9P9LB@N8MA@M8O=GG<O8O;ICBJ:P9JCAK:P9M?EH;P8N<K?GE=N8O=EI;O8O:N>CJ<N8O;L?GE>M9P8O<GG<O8O<JADG>M:P8O=FG=M9P8P<FG=N8P;JC?M9P:IE7)?(;/38)?(:1/;)?(;.66*?'>+75,>'>+75+>*;(?(<-57)?'>+8063.;*=)>(94-='?);-8055-<+<(?'?(<+:1.='>);+;,9036/9*>'=,7228*>'?):/47*?'?(>*904417,='?'?'>*9037+>(?'=+8119+=(?'>*84+?'</29)?'?*94+?'?(;00;(?(;1/='<0/<'>,66+>'>*8219)?(920:)?(<.47*?'=+:.64,>'>,48*>'>)=.29+='>*;.64-<(?'>+66+>'>+9036-<)?'>,56,<(?'?+56,='?*93.<(?)84F8N7J>BG8N7I@>J7N7J=ED9N6M:ED;L6M:ED:M9J7N7K<DE8N6M9G?EB=J9L8M7HC<L6N7I<G>DD<K9K7N6N7K:I@=L6M8J:J;H?BE>H9M6L;F@AF9M6N8I>CF9N6M7M9H?CB@F;K6N6N6L9H?BF9M7M6L:G@@G:L7N6M9GC:N6K>AH8N6N8HC:M6N7J??J7N7J@>L6K?>K6L;ED:M6M9GA@H8N7HA?I8N6K=CF9N6L:I=EC;L6M;CF9M6M8L<AH:L6L9J=DC<K7N6M:EE:M6M9G?BE<J7N6M;DE;K7N6M:DE:L6M9GA=K7N8GCM?U>QEIN?U>PGEQ?U>QDLK@U=TAMKBS=TAMKAT@Q>U>RCKL?U=TANFLIDQ@S?T>OJCS=U?QCNFKKCRAR>U=U>RAPGDS=T?QAQBOFILEO@T=SBMHHN@T=U?PEJM@U=T>T@OFJIGMBR=U=U=T@OFIM@T>U=SANGGNAS>U=T@NJAU=REHO?U=U?OJAU=U>QFFQ>U>QGES=RFER=TBLLAT=T@NHGO?U>OHFP?U>RDJM@U=SAPDLJBS=TBJN@T=T?SCHOAS=T@QDLJCR>U=TALLAT=TAOFILCR?U=TBKLBR>U=UAKLBS=U@OHDR>U?NJ9,A+=15;,A*=32=+A*>088,A*@-97/@)@.97.@-=+A*?/89,A*@-:2860>,?+A*;6/?*A+=0:277/?->*A)A*?.<40@)@,=.>.;2581<,A*?.:44:-A)A+<269,A)A*@-;27649/?*A)A*@-;25:-@*A*@.;43;-@*A*A,;6.A*>14;,A)A,;6.A*A*=32=+A*=31?)>22?)@.88.@)A-:43;+A+;42<+A*>06:,A*?-<187/@)@.6:-A)@+?04<-@)@,=0870>*A)A-88.@)@-;3680>+A)@.79/?+A)A-89.@)A,;51>*A+;6?2G1C8;A2G0C98C1G0D6>>2G0F4?=5F/F4?=4F3C1G0E5>?2G0F3@9><6D2E1G0A<5E0G1C6@8==5E3D0G/G0E4B:6F/G2C4D4A8;>7B2G0E4@::@3G0G1B8<?2G/G0F3A8=<:?5E0G/G0F3B8;@3G0G0F4A:9A3F0G0G2A<4G0D7:B2G/G2A<4G0G0C98C1G0C97E/D88E0F4>>4F/G3@:9A1G1A:9B1G0D7<@2G0E3B7>=5F/F4=@3G/F1E6:B3F/F2C6>=6E0G0G3>>4G/F3A9<>6D1G0F4=?5E1G/G3>?4F0G2A;7D0G1A<OAW@SGKPAW@RIGS@W@SFNMBW?VCOMDU?VCOMCVBS@W@TEMNAW?VBPHNKFSBUAV@QLEU?WASEPHMMETCT@W?W@TCRIFU?VASCSDQHKNGQBV?UDOJJPBV?WARGLOBW?V@VBQHLKIODT?W?W?VBQHKOBV@W?UCPIIPCU@W?VBPLCW?TGJQAW?WAQLCW?W@SHHS@W@SIGU?THGT?VDNNCV?VBPJIQAW@QJHRAW@TFLOBW?UCRFNLDU?VDLPBV?VAUEJQCU?VBSFNLET@W?VCNNCV?VCQHKNESAW?VDMNDT@W?WCMNDU?WBQJFT@WAPL>0F/B6:?0F/B87B0F/B5==1F.E2><3E.E2><3E2B/F/C4<>1F.E2?7=:5C1D0E/@;4D.F0B4?7<<4C2C/F.F/C2A85D.E1B3C3@7:=6@1F.D3>99?1E.F0A7;>1F.F/E2@7;;8>3D/F.F.E2@7:>2E/F.D2?88@2D/F.E1@;2F/C69@0F.F1@;2F.F/B77B/F/B86D.C77C.E3==3E.E1?98@0F0@97A0F/C5;?1F.D2A5=;4E.E3;?2E.E0D59@2D.E1B5=;4C/F.E2==2E.E2@7:=4C0F.E3<=3D/F.F2=>3E.F1@:5C/F0?;:-B,>36<-B+>43?,B+?199-B+A/:80A*A/:8/A.>,B+@19:-B+A.;4971?-@,B+<70A+B,>1;3880@.?+B*B+@/=51A+B->/?/<3692=-B+@/;55;.B+B,=37:-B+B+A.<3875:0@+B+B+A.=36;.B+B+A/<54<.A+B+B-<7/B+?25=-B*B-<7/B+B+>43>,B+>42@+?43@+A/99/B*B.;54=,B,<54=,B+?27;-B+@.=2980A+A/8;.B*A,@15=.A*A.>1981@,B+B.99/B*A.<4791?,B+A/8:0@,B*B.9:/A+B-<62?+B,<7N@V?RFJO@V?QHFR?V?REMLAV>UBMLCT>UBMLBUAR?V?SDLM@V>UAOGMJERAT@U?PKDT>V?QDOGLLDSAS?V>V?SBQHET>U@RBRCPGJMFPAU>TCNHIOAU>V@QFKNAV>U?UAPGKJHNCS>V>V>TAPGJNAU?V>TBOHHOBT?V>UAOKBV>SFIP@V>V@PKBV>V?RGGR?V?RHFT>SGFS>UCMLBU>UAOIHP@V?PIGQ@V>SEKNAV>TBQEMKCT>UCKOAU>U@TDIPBT>TAREMKDS?V>UBMMBU>UAPGJMDR@V>UCLMCS?V>UBLMCT>UAPIES?V@OKC6K5G<?E6K4G=<H5K4H:BB6K4J8CA9J3J8CA8J7G5K4I9BC6K4J7D=B@:H6I5K4E@9I4K5G:D<AA9I7H4K3K4I8F>:J4K6G8H8E<?B;F6K4I8D>>D7K4K5F<@C6K3K4J7E<A@>C9I4K3K4J7F<?D7K4K4J8E>=E7J4K4K6E@8K4H;>F6K3K6E@8K4K4G=<G5K4G=;I3H=<I4J8BB8J3K7D>=E5K5E>=F5K4H;@D6K4I7F;BA9J3J8AD7K3J5I:>F7J3J6G:BA:I5K4K7BB8K3J7E=@B:H5K4J8AC9I5K3K7BC8J4K6E?;H4K5E@8*@);039*@);20<)@(<.76+@(>,75->(?,76,>+<)@(=.67*@(?+8174/<+=)?(:4.>(@);.9056-=+=(@(@(=,:2/>(?*<,<,:1370:*?(>,8238+?(@);057+@(?)>+905428-=(@(@(>+:148+?(?(>,9229,>(@(?+94,?(=/3:*?(?*95,?(@)<11<)@)<1/>(=10=(>-66,?(?+932:*@):31;*@(</48*@(=,:/75->(?-58+?(?)>.3:,>(>+;.65.=)@(?,77,?(>+9146.<)?(>-57-=)?(?+67,>(?*93/=(@*94K=S<OCGL=S<NECO=S<OBJI>S;R?KI@Q;R?KI?R>O<S<PAIJ=S;R>LDJGBO>Q=R<MHAQ;S=OALDIIAP?P<S;S<P?NEBQ;R=O?O@MDGJCM>R;Q@KFFL>R;S=NCHK>S;R<R>MDHGEK@P;S;S;R>MDGK>R<S;Q?LEEL?Q<S;R>LH?S;PCFM=S;S=MH?S;S<ODDO<S<OECQ;PDCP;R@JJ?R;R>LFEM=S<MFDN=S<PBHK>S;Q?NBJH@Q;R@HL>R;R=QAFM?Q;R>OBJHAP<S;R?JJ?R;R?MDGJAO=S;R@IJ@P<S;S?IJ@Q;S>MFBP<S=LHH;P:L@DJ;P9LBAL:P9M?GG;P9O<HF>O8O=HF=O<L:P9N>GH;P9O<IAGE?M;N:P9JE>N9P:L?IAFF>N<M9P8P9N=KC?O8P;L=M=JADG@K;P9N=ICCI<P8P:KAEH;P8P9O<JAFECH>N9P8P9O<JADI<O9P9O=JCBJ<O9P9P;JE=P9M@CJ;P8P;JE=P9P9LBAL:P9LB@N8MAAN8O=GG=O8P<ICBJ:P:JCAK:P9M?EI;P9N<K@GF>O8O=EI<P8O:N?CK<O8O;L?GF?M9P8P<GG=O8O<JBEG?M:P8O=FH>N:P8P<GH=O8P;JD@M9P:JE7)?(;/38)?(:1/;)?(;.66*?'>+75,>'>+75,>+;(?(<-57*?'>+8063.;*=)>(94-='?);-8055-<+<(?'?(<+:1.='>);+;,9036/9*>'=,7228*>'?):/47*?'?(>*904417,='?'?'>*9037+>(?'=+8119+=(?'>*94+?'</29)?'?*94+?'?(;00;(?(;1/='<00<'>,66+>'>*8219)?(920:)?(<.47*?'=+:.64,>'>,48+>'>)=.29+='>*;.64-<(?'>+66+>'>+9036-<)?'>,56,<(?'?+56,>'?*93.<(?)84F8N7J>BG8N7J@?J8N7J=EE9N6M:FD;M6M:FD;M:J7N7K<DF9N6M:G?EB=K9L8M7HC<L6N8J<G?DD<K:K7N6N7K:I@=L6M9J:J;H?BE>H9N6L;FAAG9M6N8I?CF9N6N7M9H?CC@F;L7N6N6M:H?BF:M7N6L:G@@H:L7N6M9HC:N7K>AH8N6N9HC:N6N7J??J7N7J@>L6K??K6M;EE:M6M9GA@H8N7HA?I8N7K=CG9N6L:I=EC<M6M;CG:M6M8L=AH:L6M9J=EC<K7N6M:EE:M6M:H?BE<K8N6M;DE;L7N6N:EE;M6N9HB=K7N8GCM?U>QEHN?U>PGEQ>U=QCLK@U=TALJBS=TALKAS@Q>U=RCKL?U=T@NFLIDQ@R>T=OICS=U>PCNEJKBR@R>U=U=RAOGDS=T?QAQAOFHLEO?T=SAMGHM@T=U>PEJL@U=T>S@OEJIGMBR=U=U=S@OFIM@T=T=SANGGNAS=U=T@NJAT=RDHO?T=T?NJAT=U>QFFQ>U>QGDS=RFER=SBKKAT=T@NHGO?U>OHFP?U=QDIM?U=RAODLJBS=TBJM@T=T>SCHOAS=S@PCKJCR>U=TALLAT=S@NFIKCQ>T=SBJLBR>T=T@KLAS=T?NHDR=U?NI9+A*=15:+A*=32=+A*=088,A)@-97.@)@-97.@-=*A*>/79,A)@-:2850>,?+@*;6/?)A+=/:277/>->*A)A*>-<30?)@,=-=.;2581;,A)?.944:,@)A+<269,A)A*@,;26639.?*A)A)@-;259-@*A)?-:33;-?*A)@,;6-A*>14;+A)A,;6-A)A*=22=*A*=31?)>22>)@.88-@)@,:43;+A*;42<+A*>06:,A)?-<086/@)@.6:-@)@+?04;-?)@,=086/>*A)@-88-@)@-;258/>+A)@.78.?*A)A-88.@)A,;50>*A+:6@2H1D8<A2H1C:8D1H0D7?>3H0G4?>5F0G4?>4F3D1H0E6>?2H0G3A9?<7D3E2G1B=6F0H1C6A8=>5E3E1H0H1E4C:7F0G2D4D4B9;?8B2G0F5@:;@3G0H1C8=@3H0G1F3B9=<:@5E0H0H0F3B9<@3G1G0F4A::A4F0H0G3A=4G0E7;B2G0G2A=4G0H1D99D1H1D:7F0E98E0F5?>4G0G3A;:B2H1B;9C2H0E7=@3H0F4B7?=5F0G5=@3G0G2F6;B4F0F3C6>=6E1H0G4??4G0G3A9<?6D1G0F5>?5E1H0G4>?4F0G3A;7E1H2A=OAW@SGKPAW@RIGS@W@SFNMBW?VCNMDU?VCNMCVBS@W@TEMNAW?VBPHNKFSBUAV@QLEU?WAREPHMMETBT@W?W@TCRIFU?VASCSDQHKNGQBV?UDOIJPBV?WARGLOBW?V@VBQHLKIODT?W?W?UBQHKOBV@W?UCPIIPCU@W?VBPLCW?TGJQAW?WAQLCW?W@SHHS@W@SIGU?THGT?VDNNCV?VBPJIQAW@QJHRAW?TFLOBW?UCRFNLDU?VDLPBV?VAUEJQCU?VBSFNLET@W?VCNNCV?VBQHKNESAW?VDMNDT@W?VCMNDU?WBQJFT@WAPL>0F0B6:@1F/B87B0F/C5==1F/E2><4E.E3><3E2B0F/D4=>1F/E2?7=:5C1D0F/@;4D/F0B5?7<<4C2C/F.F/D3A85D.E1B3C3@7:=6A1F.D3?99?2F.F0A7;>1F.F/E2@7<;9>4D/F.F/E2@7:?2E/F.E2@98@2D/F.F1@;3F/C69@1F.F1@;3F/F/B87B0F/B86D.C77C.E3==3E.F2?98@0F0@97A0F/C5;?1F/D2A5=<4E.E3;?2F.E0D59A2E.E1B5=<5C/F.F2==3E.E2@8;=5C0F.E3<>4D0F.F2=>3E.F1@:6C/F0@;:,B+>26;,B+=42>,B+>198-B*A.:8/@*A.:8.A->+B+?08:,B*A.;3961>-@,A+<70@*B,>0;3880?.?+B*B+?.=41@*A,>.>/<3692<-A*@/:55;-A*B,=27:-B*A+A-<3764:/?*B*B*A-<36:.A+B*@.;44;.@+B*A-;7.B*?25<,B*B,<7.B*B+>33>+B+>42@*?32?*A/99.A*A-;54<,B+<53=,B+?17:-B*@.=197/@*A/7;-A*A,@05<.@*A->1970?+B*A.99.A*A.<3690?,B*A/89/?+B*B.89/@*B-<51?+B,;7M@U?QFIO@U>QGFQ?U>RDLL@U>TBMKCT=TBMKBTAQ?U>SCLM@U>TANFLJDR@S?U>OJCS>U?QDNFKKCSAR>U=U>SBPHDT=U@QBRBOFILEP@U>SBNHHNAU>U?PFJM@U=U>TAOFKJHMCS>U=U>TAOFINAT>U>TBOHGOAT>U>U@OJBU>REHO@U=U@OJBU>U>QGFQ?U>QGES=RFFS=TBLLBT=UANHGO?U?OHFP?U>REJN@U>SAPELKCT=TBKNAU=T?SDHPAT=T@QDLKDS>U=UALLBU=TAOGJLDR?U>TBKMCS?U=UALMBT>U@OIER>U?OJE7M6I=AF7M6I?>I7M6I<DD8M6L9EC;L5L:EC:L9I6M6J;DE8M6L9F>DA<J8K7L6GB;K6M7I<F>CC;J9J6M5M6K9H?<K5L8I:J:G>AD=H8M5K:F@@F9L5M7H>BE8M5M6L9G>CB?E:K6M5M6L9G>AE9L6M5K9G??G9K6M5M8GB:M6J=@G8M5M8GB9M5M6I?>I7M6I?=K5J>>J5L:DD:L5M8F@?G7M7G@>H7M6J<BF8M6K9H<DC;L5L:BF9L5L7K<@H9K5L8I<DC<J6M5M9DD9L5L9G?AD;J7M5L:CD;K6M5M9DE:L5M8GA<J6M7FB7)?(;/38)?(:10;)?(;.66*?'>+75,>'>+75,>+;(?(<-57*?'>+8063.;*=)>(94-='?);-8055-<+<(?'?(<+:1.='>*;+;,9036/9*?'=,7228*>'?):047*?'?(>*904417,='?'?'>+9037+>(?'=+8119+=(?'>*94+?'</29)?'?*94+?'?(;00;(?(;1/='<00<'>,66+>'>*8219)?(920:)?(<.47*?'=+:.64->'>,48+>'>)=.29+='>*;.64-<(?'>+66+>'>+9036-<)?'>,56,=(?'?+56,>'?*93.<(?)84H;P:L@DJ;P9LBAL:P9M?GG;P9O<HF>O8O=HF=O<L:P9N>GH;P9O<IAGE?M;N:P9JE>N9P:L?IAFF>N<M9P8P9N=KC?O8P;L=M=JADG@K;P9N=ICCI<P8P:KAEH;P8P9O<JAFECH>N9P8P9O<JADI<O9P9O=JCBJ<O9P9P;JE=P9M@CJ;P8P;JE=P9P9LBAL:P9LB@N8MAAN8O=GG=O8P<ICBJ:P:JCAK:P9M?EI;P9N<K@GF>O8O=EI<P8O:N?CK<O8O;L?GF?M9P8P<GG=O8O<JBEG?M:P8O=FH>N:P8P<GH=O8P;JD@M9P:JEK>S=ODGM>S<OEDP=S<PBJJ>S<R@KIAR;R@KI@R?O=S<QBJK>S<R?LEJHBP>Q=S<MHAQ<S=OBLDIIAQ?P<S;S<Q@NFBR<S>O@P@MDGJCN>S<Q@LFFL?S<S=NDHK>S;S<R?MDIHFKAQ<S;S<R?NDGL?S<S<R@MFEM?R<S<S>MH@S<PCFN>S;S>MH@S<S<OEDO=S<OECQ;PEDQ<R@JJ@R;S?LFEN=S=MFEN=S<PCHL>S<Q?NCJIAR;R@IL?S;R=QBFN?R;R?OBJIBQ=S<S?JJ@S;R?MEHJBP=S<R@IKAQ=S;S?JK@R<S>MGCP<S=MH8*@*<049+@)<21<*@)</77+@)?,86.?(?-86-?,<*@)=.78+@)?,9174/=+>*@):5.>)@*</9166.=,=)@(@)>-;2/>(?+<-=-:1470;+@(>-9339,@(@*;158+@(@)?,:16528.>)@(@)?,:148,?)@(>,:22:,>)@(@+:5-@)=03:+@(@+:5,@)@)<21<*@)<20>(=11=(?-77-?(@,932:*@*:31;*@)=/59+@)>,;/76.?(?-59,?(?*>/3;,?(?+</76/=)@(@,77,?(?,:247.=*@(?-67.>)@(@,78-?(@+:40=)@*:5A3I2E9=B3I2D;9E3I2E8@@4I1H5A?6H1H5A?6H5E2I2F7?A4I1H5B:@=8E4G3H2C>7G1I3E7B:??7F5F2I1I2F5D;8G1H3E5E6C:=@9C4H1G6A<<B4H1I3D9>A4I1I2H4C:>>;A6G1I1I1H4C:=A5H2I1G5B;;C5G2I1H4C>5I1F9<C3I1I4C>5I1I2E::E2I2E;9G1F::F1H6@@5H1H4B<;C3I2C<:D3I2F8>A4I1G5D8@>6H1H6>B5H1H3G8<C5G1H4E8@>7F2I1H5@@5H1H5C:=@7F3I1H6?@6G2I1I5?@6H1I4C=8F2I3B>OAW@SGKPAW@RIGS@W@SFNMBW?VCNMDU?VCNMCUBS@W?TEMNAW?VBPHNKFSBUAV@QLEU?W@REPGLMDTBT@W?W@TCRIFU?VASCSCQHKNGQBV?UDOIJOBV?WARGLOBW?V@UBQHLKIODT?W?W?UBQHKOBV@V?UCPIIPCU?W?VBPLCW?TGJQAW?WAQLCV?W@SHHS@W@SIGU?THGT?UDNMCV?VBPJIQAW@QJHRAW?TFLOBW?UCRFNLDU?VDLOBV?VAUEJQCU?UBREMLET@W?VCNNCV?VBPHKNES@W?VDMNDT@W?VCMNCU?VBPJFT@WAPL>0F/A69?0F/A86B/F.B4=<1F.D2=;3D.E2=<2D1B/F.C4<=0F.E1>7=:5B1C/E.@:4D.F/A4?6;<3C1C.F.F.C2@85D.E0B2B2@79=6@0E.D2>89>1E.F/A6;=1F.E/D1?6;:8>3C.F.F.D1@7:>1E.E.D2?88?2D.F.E1?:2E.C59@0E.E0?:2E.F/B77B/F/B75D.C76C.D3<<2E.E1?98@0F/@97A0F.B5:>0E.C2@5=;3D.E3;>1E.E/D49@2D.D1A4<;4C/F.E2==2E.D1?7:<4B/E.D3;=3C/E.E1<=2D.E0?95C.F0?::,B,>26<-B+>43>,B+?199-B+A.:80A*A/:8/A.>,B+?09:-B+A.;3961?-@,B+<70@+B,>1;3880?.?+B*B+@/=41@*A->/?/<3692=-B*@/;55;.B*B,=37:-B*B+A.<3875:0@+B*B+A.<36;.A+B*A.<54<.@+B*B-<7/B+?25<-B*B-<7/B+B+>43>,B+>42@*?33?*A/99/A*B.;54<,B,<53=,B+?17;-B+@.=1980A*A/7;.B*A,@15=.A*A->1981?+B*B.99/A*A.<4790?,B*A/8:0@,B*B.9:/A*B-<62?+B,<7M@V?QFIO@U?QGFR?U>RDML@V>TBMKCT>TBMLBTAQ?V>SDLM@V>TANGLJDRAS?U>OJCT>U?QDNFKKCSAR>V>V>SBPHET>U@QBRBOFILEP@U>SBNHINAU>U?PFJM@U>U?TAOFKJHMCS>U>V>TAPFINAU>U>TBOHHOAT>V>UAOJBU>REHP@U>U@OJBU>V>QGFR?V>QGES>RGFS>TBLLBU>UANHGP@U?OIGP?U>REJN@U>SAPELKCT>UCKNAU>U?SDHPAT>TAQDLKDS?U>UALLBU>TAOGJLDR?U>TBKMCS?U>UALMBT>U@OIES>V@OJE7M6I=@F7M6H?=I6M5I;DC8M5L9DB:K5L9DC9K8I6M5J;CD7M5L8F>DA<I8J7L5GA;K5M6H;F=BC:J8J6M5M5J9G?<K5L7I9I9G>@D=G7L5K:E?@E8L5M6H=BD8M5L6K8G=BA?E:J5M5M5K8G>AE8L5L5K9F??F9K5M5L8FB9L5J<@G7L5L7FB9L5M6I>>I6M6I?<K5J>=J5K:DC9L5L8F@?G7M6G@>H7M5I<AE7M5J9G<DB:K5L:BE8L5L6K;@G9K5K8H;CB;J6M5L9DD9L5L8F>AD;I6L5K:CD:J6L5L9CD9K5L7F@<J5M7FA7)?(;/38)?(;10;)?(;.66*?(>+75->'>,75,>+;)?(<-67*?(>+8063.<*=)>(94-=(?);.8055-<+<(?'?(=+:1.='>*;,<,9036/:*?'=,8228+?'?):047*?'?(>+905417,=(?'?(>+9037+>(?'=+9119+=(?'?*94,?(</29*?'?*94+?'?(;10;)?(;1/='<00<'>,66,>'?*8219)?)920:)?(<.48*?(=+:.65->'>,48+>'>)=.2:+='>*;.65.<(?'?+66+>'>+9136-<)?'>,56-=(?'?+67,>'?*93/<(?)84I<R;MBEK<R;MCBN;Q:N@IH<R:P>IG?P:P>IH>P=M;R:O@HI<R:P=JCHF@N=O;Q:KF?P:Q;M@JBGG?O=N:R:R:O>LDAP:Q<M>N>KBEHAL<Q:O>JDEJ=Q:Q;LBFI<Q:Q;P=KBGFDJ?O:Q:R:P=LBEJ=Q:Q:P>KDDK=P:R:Q=KF>Q:NAEL<Q:Q<KF>Q:R:MCBN;R:MCAO:NCBO:P>HH>Q:Q=JDCL<R;LECL;Q:NAFJ<Q:O=LAHG?P:Q?GJ=Q:Q;O@DL=P:P=M@HG@O;Q:Q=IH>Q:P=KCFH@N;Q:P>GI?O;Q:Q=HI>P:Q<KEAO:R<KFJ<R<NBFK=R;NDCN<R;OAII=R;Q>JH@Q:Q?JH?Q>N<R;O@IJ=R;Q>KCIFAO=P<R;LG@P;R<NAKCHH@O>O;R:R;P?MDAP:Q=N?O?LCFIBM=R:P?KEEK>R:R<MCGJ=R:R;Q>LCHGEJ@P;R:R;Q>LCFK>Q;R:P>LDDL>P;R:R=LG?R;OBEL=R:R=LG?R;R;NDCN<R;NDBP:OCCO:Q?II?Q:R>KEDL<R<LECM<R;OAGK=R;P>MAIH@Q:Q?GK>R:Q<PAEM>Q:Q=NAIHAO;R:R>II>Q:Q>LDGI@O<R:Q?HJ@P<R:R>IJ?Q:R=LFBO;R<LG8*@)<039*@);20<)@(<.76+@(?,75->(?,76,>+<)@(=.67*@(?+9174/<+=*?(:4.>(@);.9056-=+=)@(@(=,:2/>(?*<,<,:1370:*?(>-8238+?(@);057+@(?)>+:05428-=(@(@(>+:148+?(?(>,9229,>(@(?+95,?(=/3:*?(?*95,?(@)<11<)@)<2/>(=10=(>-76,?(?+932:*@):31;*@(</48*@(=,:/75->(?-58+?(?)>.3:,>(>+;.65.=)@(?,77,?(?+9147.<)?(>-67-=)?(?,67,>(?*93/=(@*94B4J4F:>C5J3F<;F4J3F9AA5J3I6B@8I2I7B@7I6F4J3G8AB5J3I6C;A>9G5H4J3D?8H3J4F9C;@@8G6G3J2J3H7E<9H2I5F7G7D;>A:E5J2H7C==C6J2J4E;?B5J2J3I6D;@?=B8H3J2J3I6D;>C6I3J2H6D<<D6H3J2J5D?7J3G:=D5J2J5D?7J3J3F<;F4J3F<:H2G;;G2I7AA7I2J6C=<D4J4D=;E4J3G9?C5J3H6E9A@8I2I7?C6J2I4H9=E6I2I5F9A@9G3J2J6AA6I2I6D<?A8G4J2I7@A8H4J2J6AB7I2J5D>:G3J4D?NAW@RGJPAW@RIGS@V?SENMAW?UCNLDU?UCNMCUBR@W?TEMNAW?VBOHMKFSBT@V?QKDU?W@REOGLLDTBS?W?W?TCQIFU?VARCSCPHJMFQAV?UCOIJOBV?W@QGKNAV?V@UBPGLKIODT?V?W?UBQHJOBV?V?UCPIIPCU?W?VBPKCV?TFJQAV?VAPKCV?W?RHGS@W@RHFT?SHGT?UDMMCV?VBOIHQAW@QJHQ@V?SFKOAV?TCQFMLDU?VDLOBV?V@TEIQBU?UBREMLET@V?VBNMCV?UBPHKMES@V?UDLNDT@V?VBMNCU?VAPJFT?WAPK<.D-@47=.D-?64@-D,@2;:/D,C0;91B,C0;:0B/@-D,A2:;.D,C/=5;83@/A.C,>82B,D-?2=49:1A/A-D,D,A0>63B,C.@0@0>57;4>.C,B1<67</C,D-?49;/D,C-B/>4986<1A,D,D,B/>58</C,C,B0=66=0B,D,C/=90C,A37>.C,C.=90C,D-@55@-D-@63B,A54A,B1::0C,C/=76>.D->75?.D,@38<.D,A0>3;91B,C19</C,C-B27>0B,B/?2:92A-D,C0;;0C,C/=58:2@-C,B1:;1A-C,C0:;0B,C.=73A,D.=8=/E.A59>/E.@75A.E.A4<;0E-D1<;2C-D1<;1D0A.E.B3;</E-D0>6<94A0C/D.?:3C-E.@3>5;;3B0B.E-E.B1@74C-D/A1A2?69<5?0D-C2=78=0D-E/@5:=0E-D.D0?6:97=2B-E-E-C0?69=0D.E-C1>77>1C.E-D0>:1E-B58?/E-E/?:1D-E.A66A.E.A75C-B65B-C2<;1D-D0>87?/E.?86@/E-B4:=0E-C1@4<:2C-D2:=0D-D/C38?1C-C0A4;:3B.E-D1<<1D-D0>69<3A.E-D2;<2B.E-D1;<1C-D0>84B.E/>:OAW@SGKPAW@RIGS@W@SFNMBW?VCNMDU?VCNMCUBS@W?TEMNAW?VBPHNKFSBUAV@QLEU?W@REPGMMDTBT@W?W@TCRIFU?VASCSCQHKNGQBV?UDOIJOBV?WARGLOBW?V@UBQHLKIODT?W?W?UBQHKOBV@V?UCPIIPCU?W?VBPLCW?TGJQAW?WAQLCV?W@SHHS@W@SIGU?THGT?UDNMCV?VBPJIQAW@QJHRAW?TFLOBW?UCRFNLDU?VDLOBV?VAUEJQCU?UBRFMLET@W?VCNNCV?VBPHKNES@W?VDMNDT@W?VCMNCU?VBPJFT@WAPLA3I2E9<B3I2D;9E2I1E7@?4I1H5@>6G1H5@?5G4E2I1F7?@3I1H4B:@=8E4F3H1C=7G1I2D7B9>?6F4F2I1I1F5C;8G1H3E5E5C:<@9C3H1G5A;<A4H1I2D9>@4I1H2G4C9>=;A6F1I1I1G4C:=A4H1H1G5B;;B5G1I1H4B>5H1F8<C3H1H3B>5H1I2E::E2I2E;8G1F:9F1G6??5H1H4B<;C3I2C<:D3I1E8=A3I1F5C8@>6G1H6>A4H1H2G7<C5G1G4D7?>7F2I1H5@@5H1G4B:=?7E2H1G6>@6F2H1H4?@5G1H3B<8F1I3B=8+A*<14:+@*<21=*@)=/87+A)?-86.?)?-87-?,<*A)>/78+A)?,9275/=,>*@):5.?)@*</9166.>,=)A)A)>-;30?)@+<-=-:1470;+@)>-9349,@)@*;158+@)@*?,:16538.>)@)A)?,;149,@)@)?-:33:,?)A)@,:5-@)=03;+@)@+:5-@)A)<21=*A)<20>)=21>)?-77-@)@,932;+@*:42;*@)=059+@)>,;076.?)@.69,@)@*>/3;,?)?,</76/>*@)@,77-@)?,:257/=*@)?-68.>*@)@,78-?)@+:40>)A+:5L>T=PDHM>T=OFDP=T=PCKJ?T<S@KJAR<S@KJ@S?P=T=QBJK>T<S?MEKHCP?R>S=NIBR<T=OBMEJJBQ?Q=T<T=Q@OFCR<S>P@PANEHKDN?S<RALFGM?S<T>ODIL?T<S=S?NEIHFLAQ<T<T<R?NEHL?S=T<R@MFFM@R=T<S?MI@T<QDGN>T<T>NI@T<T=PEEP=T=PFDR<QEDQ<RAKJ@S<S?MGFN>T=NGEO>T<QCIL?T<R@OCKIAR<SAIL?S<S>RBGN@R<R?PCKIBQ=T<S@KK@S<S?MEHKBP=T<SAJKAQ=T<S@JKAR<S?MGCQ=T>MIG:P9K@CI:P9KA@L9O8L>GF:P8N<GE=N8N<GF<N;K9P8M>FG:P8N;HAFD>L;M9O8ID=N8O9K>H@EE=M;L8P8P8M<JB?N8O:K<L<I@CF?J:O8M<HBCH;O8O9J@DG:O8O9N;I@EDBG=M8O8P8N;J@CH;O8O8N<IBBI;N8P8O;ID<O8L?CJ:O8O:ID<O8P8KA@L9P8KA?M8LA@M8N<FF<O8O;HBAJ:P9JCAJ9O8L?DH:O8M;J?FE=N8O=EH;O8O9M>BJ;N8N;K>FE>M9O8O;FF<O8N;IADF>L9O8N<EG=M9O8O;FG<N8O:IC?M8P:ID7)?(;/38)?(:1/;)?(;.65*?'>+75,='>+75+>*;(?(<-56)?'>+8063.;*=)>(94-='?);-8055-<+<(?'?(<+:1.='>);+;,9036/9*>'=,7228*>'?):/47*?'>(>*904317,<'?'?'>*9037*>(?'=+8118+=(?'>*84+?'</29)?'?)94+?'?(;00;(?(;1/='<0/<'>,66+>'>*8219)?(920:)?(<.47*?'=+:.64,='>,48*>'>)=-29+='>*;.64-<(?'>+66+>'>+9036-<)?'>,56,<(?'?+56,='?*92.<(?)84F9O8J?BH9O8JA?K8N7K=FE9O7M;FD<M7M;FE;M:K8O7L=EF9O7N:G@EC>K:L8N7IC<M7O8J=G?DD<L:K7O7O7L;IA>M7N9J;K;H@BE>I9N7M;GABG:N7O8I?CF9N7N8M:H?DCAG<L7N7O7M:I@BG:N7N7M;HAAH;M7O7N:HC;N7L>BI9N7N9HC;N7O8J@?K8O8J@>L7L@?L7M<EE;N7N:HA@I9O8IB@I9N7K>CG9N7L;I>ED<M7N<DG:N7N8L=AI:M7M:J=ED=L8O7N:FE;N7M:H@CE=K8N7M<DF<L8N7N:EF;M7N9HB>L7O9HCL>T>PDHN?T=PFEP>T=QCKK?T=S@LJBS<SALJAS@P>T=QBKL?T=S@MEKHCQ?R>T=NIBR=T>PCMEJJBQ@Q=T<T=RAOFCR<S?PAQANEHKDO?T<RAMGGM@T<T>OEIL?T<T=S@NEJIGLBR=T<T=S@NEHM@S=T<S@NGFN@R=T<T?NIAT=QDGN?T<T?NIAT=T=PFEP>T=PFDR<QEEQ<SAKKAS<T@MGFN>T>NGEO>T=QCIM?T=R@OCKJBS<SAIM@T<S>RCGO@S<S?PCKJCQ=T<T@KKAS<S@NFIKBQ>T<SAJLBR>T<T@KLAS<T?NHDQ=T>NI8*@*<049+@)<21<*@)=/77+@)?,86.?(?-86-?,<*@)=.78+@)?,9174/=+>*@):5.>)@*</9166.=,=)@(@)>-;2/>(?+<-=-:1470;+@(>-9339,@(@*;158+@(@)?,:16538.>)@(@)?,:149,?)@(?,:22:,>)@(@+:5-@)=03:+@(@+:5-@)@)<21<*@)<20>(=11=(?-77-?(@,932:*@*:31;*@)=/59+@)>,;/76.?(?-59,@(?*>/3;,?(?+</76/=)@(@,77,?(?,:257.=*@(?-68.>*@(@,78-?(@+:40=)@*:5B4J3F:>C4J3F<;F4J3F9AA5J3I6B@8I2I6B@7I6F3J3G8@B5J2I6C;A>9G5H4I3D?8H3J4F9C;@@8G6G3J2J3G6E<9H2I5F7G7D;>A:E5J2H7C==C6I2J4E;?B5J2J3I6D;@?<B7H3J2J3I6D;>B6I3J2H6D<<D6H3J2I5D?6J3G:=D5J2J5D?6J2J3F<;F3J3F<:H2G;;G2I7AA7I2J5C=<D4J4D=;E4J3G9?C5J3H6E9A?8I2I7?C6I2I4H9=D6H2I5F9A@9G3J2J6AA6I2I6D<>A8G4J2I7@A7H3J2J6AB7I2J5D>9G3J4C?N@V@RFJPAV?RHGR@V?SEMMAV?UBNLDU>UCNLCUBR@V?SDMNAV?UBOGMJESAT@V?PKDT?V@REOGLLDSBS?V>V?TCQHET>UARCSCPGJMFQAV>TCOIIOBV>V@QGKNAV>V?UBPGLKINDT?V>V?UBPGJOBU?V>UBPIHPBT?V>VAPKCV?SFIPAV>VAPKCV?V?RHGR@V?RHFT>SGGS>UCMMCU>VBOIHP@V@PIGQ@V?SEKOAV?TBQEMLDU>UCKOBV>U@TEIQBU>UAREMLES?V>VBMMCU>UBPHKMDS@V>UCLNDT@V>VBMNCU>VAPJFS?V@PK<.D-@48=.D-?64@.D-@3;:/D,C0<:1B,C0<:0C/@-D-A2:<.D,C0=5;83@/B.C->92B,D.@2=5::2A0A-D,D-A0?63B,C.@0@1>58;4>/C,B1<77=/C,D.?49</D,C-C/>5986<1A,D,D,C/>58<0C-D,B0=66=0B-D,C/=90D,A47>.D,D.>90D,D-@55@-D-@64B,A54A,C1;;0C,C/=76>.D->75?.D-A39</D,B0?3;91B,C19=/C,C.B27>0B,C/@3;92A-D,C0;;0C,C0>58;2A.D,C1:;1A-D,D0:;1B,D/>73A-D.=9;.D-?47=.D-?64@-C,@2;:.D,B0;91B,B0;:0B/@-D,A2:;.D,C/<5:83@/A-C,>82B,D-?2=4991A/@,D,D,A0>63B,C.?0@0=57;4>.C,B0<67</C,D->49;/C,C-B/=4986<1A,C,D,B/>58</C,C,B0=66=0B,D,C/=80C,A37>.C,C.=80C,D-@54@-D-@53A,A54A,B1::0C,C/=76>.D->75>.C,@38<.C,A0>3;91B,C19</C,C-A26>0B,B/?2:92A-D,C/;;0C,B/=58:2@-C,B19;1A-C,C/:;0B,C.=73A,D.=8N@V?RFJO@V?RHGR@V?REMMAV>UBNLCU>UBNLCUBR?V?SDLNAV>UBOGMJESAT@U?PKDT>V@RDOGLLDSBS?V>V?SBQHET>UARCSCPGJMFPAV>TCNIIOAU>V@QGKNAV>V?UBPGKKHNCT?V>V>UBPGJNBU?V>TBOHHPBT?V>UAPKBV?SFIP@V>VAPKBV>V?RGGR?V?RHFT>SGGS>UCMMCU>UAOIHP@V@PIGQ@V?SEKOAV>TBQEMKDU>UCKOBU>U@TEIPBT>UAREMKDS?V>UBMMBU>UBPGJMDS@V>UCLMCT?V>VBMNCU>VAPJES?V@OKD6L5H<@E6L5H>=H6L5H;CC7L4K8DB9K4K8DB9K8H5L5I:BD7L4K8E=C@;H7J6K5FA:J4L6H:E=BB:I8I5L4L5I8G>;J4K7H8H9F=@C<F7L4J9D??E7K4L6G=AD7L4L5K7F=AA>D9J4L4L4K8F=@D8K5L4J8E>>F8J5L4K7FA8L4I<?F6L4L7FA8L4L5H==H5L5H><J4I==I4K9CC8K4K7E?>F6L5F?=G6L5I;AD7L4J8G;CA:K4K9AE8K4K6J;?F8J4K7H;CA:I5L4K8CC8K4K8F=@C:I6L4K9BC9J5L4L8BC9K4L7F@;I5L6EA7)?(;/38)?(;10;)?(;.66*?'>+75,>'>+75,>+;(?(<-57*?'>+8063.<*=)>(94-='?);-8055-<+<(?'?(<+:1.='>*;+;,9036/9*?'=,7228*>'?):047*?'?(>+904417,=(?'?'>+9037+>(?'=+8119+=(?'>*94+?(</29)?'?*94+?'?(;00;(?(;1/='<00<'>,66,>'>*8219)?)920:)?(<.48*?'=+:.64->'>,48+>'>)=.29+='>*;.64-<(?'>+66+>'>+9036-<)?'>,56,=(?'?+67,>'?*93.<(?)84H:P9L@DI:P9LBAL:P9L?GG;P8O<HF=O8O<HF=O<L9P9M>FH;P8O<IAGD?M;N:O9JE>N9P:L>IAFF>M<M9P8P9M<KB?N8O;L=M=JADG@J;P8N=HCCI;O8P:KAEH;P8P9O<JAEEBH=N9P8P8O<JADH<O9P8N<IBBJ<N9P8O;JE<P9M@CJ:P8P;JE<P8P9LAAL9P9LB@N8MAAM8O=GG=O8O;ICBJ:P:JCAK:P9M?EI;P8N<K?GE>O8O=EI<O8O:N?CJ<N8O;L?GE>M9P8O<GG<O8O<JADG>M:P8O=FG=N9P8P<GH=O8P;JD?M9P:IEL>T=PDHM>T=OFDP=T=PCKJ?T<S@KJAR<S@KJ@S?P=T=QBJK>T<S?MEKHCP?R>S=NIBR<T=OBMDJJBQ?Q=T<T=Q@OFCR<S>P@PANEHKDN?S<RALFGL?S<T>ODIL?T<S=S?NEIHFLAQ<T<T<R?NEHL?S=T<R@MFFM@R=T<S?MI@T<QDGN>T<T>NI@T<T=PEEP=T=PFDR<QEDQ<RAKJ@S<S?MGFN>T=NGEO>T<QCIL?T<R@OCKIAR<SAIL?S<S>RBGN@R<R?PCKIBQ=T<S@KK@S<S?MEHKBP=T<SAJKAQ=T<S@JKAR<S?MGCQ=T>MI8+A*<14:+A*<31=*A)=/87+A)?-86.?)?-87-?,=*A)>/78+A)@,92850=,>*@);5/?)A*</:166.>,>)A)A)>-;30?)@+<-=-:2481;+@)?-9349,@)A*;168,@)@*?,:16539.>)@)A)?,;259,@)@)?-:33:-?)A)@,:5-@)>04;+@)@+:5-@)A*=22=*A*=20>)>21>)?.77-@)@,:43;+A*;42;+A)=059+@)>-;086.?)@.69,@)@*>/3;-?)?,</76/>*A)@,88-@)?,:257/=*@)?.68.>*@)@,78-?)@+:40>)A+:5