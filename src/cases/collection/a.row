B,(9OWI2'1HWP:)+?SUD.'5LWM7(,ATUC.'5KWN8(,?SUE/'3JWP;)*=QVG1'1GVR>+)9OWK5'-BTUC.'4JWP;**;PWJ4'.CTTC.'4JWP;**;PWJ5'-BTUD/'2HVR>+(8MWN9)+=QWJ4'-ATUE0'1FUSA-'4IWQ=+)8NWM8(+>RVG2'0FVR?+)9OWJ4'0EVR=**<RVE/'5LWL5'/FVQ<)+?SUB-(8OWI2'2IWN8(-CUS>*)<RVE/'6MWK4'0GVP:(,ATT@+);QVF0'4KWM6'.DVR>*)<QVG1'2HVP<**<QVH2'0EUS@,(6LWN9)*=QWI4'.CTUC.'3IVQ=*)9NWL7(,@SVF1'1FVR?,(7MWM8(+>RVG1'0FVS@,(7LWN9)+>RVH2'/DUTB.'4JWQ=+)9NWM9)*<PWK6(,?RVH3'-ASVG2'/CTUE0'0EUTC.'2GVS@-(5JWQ=+(8MWN:)*;PWK6(,?RVG2'/DUTC.'3HVR>+(7MWN9)+=QWI3'.CUTC.'4JWP;)*<QVH2'0FVR?+)9OWK5'.CUTA,(7MWL6(-BTTB-(6LWM7(,ATUC.'5KWN8(,@SUD.'5KWN8(,@SUD.'5KWN9(+?SVE0'2HVQ>+(8MWM8)*<PWK6(+>QWK6(+=PWL8)*:NWN;*)7LWQ>,(5JVR?-'4IVR?,(5JWP<*)9NWL7(,@SUE0'3IWP;)*=RVG1'2HWP;)*=RVF0'3IWP:)+?SUE/'5KWN7(-BTTA,(8NWJ3'0FVQ<**=RVE/'5KWM7(.CUS?+);PVG1'3JWO8(-BUT@+):PVG1'3JWN7(-CUS>+)<QVF/'5LWL6'/EVR>*)<QVG0'3IWO:)+?SUE/'4JWO:)+>RVG1'1GVR=*):OWJ4'.DUTA-(6LWM8(,@SUE0'3IWP<**<PWI3'/EUS@,(7MWM7(,ASU