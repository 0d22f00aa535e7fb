*<PWL8)*;OWM9))9MWP<+(6JVR?-'3HVSA.'3GVSA-'4IVR>+(7MWN8(+>RVG1'1GVQ=*);PWH2'1GVQ=*)<QVH2'1GVQ<**=RVF0'3IWO9(,@SUC-(7MWL5'/EVR>*)<QVG0'3JWO8(,ATTA,(9OWI2'1HWP:)+@TUB-(8OWI2'2HWO9(,ATT@,):PVG1'3JWN7(-CUS?+):PWH2'1HVQ;)*=RVG1'2HVQ<**<QVH2'0FVS?+(8NWL6(-BTUC.'5KWO9)+>RVG1'1GVR>+):OWK5'.CUTB-(6LWN9(+?RVF0'2HVQ=*);PWI3'/EUS@,(8NWK5'.CUTA,(7MWL6'.CUTA,(8NWK5'.DUS@,(8NWK4'/DUS@,(9NWK5'.DUS@,(8MWL6(-BTTB-(6LWN8(,@SUD/'4JWO:)+>RVG1'1GVQ=*):OWJ4'.CUTB-(6LWN9)+>RVG1'1GVR>+(9NWL6(-ATUD/'3IVQ=*):OWK5(-ATUE/'2HVR>+(8MWM8(+>RVG2'0EUTA-'5JWP;*):OWK6(,@SVG1'0EUTB.'4IWQ=+(8MWN9)*<PWJ5(-@SVG1'0EUTB.'4IWQ=+)9NWL7(,?SVF1'1GVR?+(