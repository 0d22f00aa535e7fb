J7(3DRM<&/?SO=-.<RUB.,:JTG3,2LVN8(1BUN=*+=UVB1(8MVJ4+0HTP;'-APTC.*4MUK7'/ESR@,+:QVC/*2JUL7)+@QS>/):JTN4+2DTR=,-<LWF2'1ETR<,+;NUH2)0BTQA-+:IXK7*1>RTB3)1HRP=*.;JSI7).DRRB/':IUQ<--=OQL5)/FOT?.+:NSL8*0BRV@,+6LTK9,1ERQ<.,<OVH1&5ITO:%+ERPA--9QSD2(7LSK7)2CRJ</+@QSA3*6NWH4'1GQN;(-<RUE0*3IUL:(,?SVD.+5HTJ<&-APQA+*8HWK:*2@ORC-'5IWO=*'<ORG4*1HSP<./=PVG4(2CUPA+)=OVK7).BQT@/+5HUI:++@SSC/(2HXN<,-<PSJ1*/AQSB2)7MXM<),CSUD3.2KUO;,(<MUH8(/DQP@,)9MVI6*/FST>-)?LTD2(3JVS<++@QUC1*7KWK5&0BUR=*+;OTD1(3KUN6,0BTO>+,BNSG-%6KYI9*2GXPA0+@OTE++:QTI1'4FVL6*/AQP=*)=NRB-)8PTF/(5JUJ5(0FWP>+*?TQ?**;NTI0-6HTK7(0FWQ<++<PSG2(4IVQ9++BRSB0'6LUL:*-<PRF0$3HRQ:*,;PTL4&-CRV@/*7MVN;))>UTG5'2GSP<.);JRL9(,>TVF5(5GUSC-)8JTN;-*5NWL5(/>TRJ4+/BURE0)2GPNA-.9MTP>+*;NVK9)*?OTE4,,FOVC,.6LVR=)+<MSJ6,.BTS?.+;NWI7(/BSQ=1(6OXL1+2FSP?+)=NVH1*3KRM5)/FRR@(*9MUK3)3DTP:-)=PRF0,4KUL7*1>RSG,)4JSK6+0@RSB)*7NUL8'0FSN=,)9OWH2'2BTQ<,,:LWI4%/DWR<,,<PUJ4-1DTSE-*6GVR<++:MTM4-,BRRF6(1BURG2)1CVUD/)1CRR@/,3ESPC.)2DVQD1)4ETUD1(5HVT@0&3GTR>,&8NWM?*0>QUK3(1@YP@/+:KUM7'2BRTA0*8JUJ7&/AUQ>,(;MTG4*1FTQ<--8QTI0-6JSK<)+ANUC+)8NUN4*2FPP?/*:PUH2(1GUS;+-?USD-)5KRM6*0=TRD.-