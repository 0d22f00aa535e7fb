??????????????????????????????????????????????????????????????????????????????????????????????????????????????????????????????????????????????????????????????????????????????????????????????????????????????????????????????????????????????????????????????????????????????????????????????????????????????????????????????????????????????????????????????????RVG1'0EUTB.'4IWQ=+(8MWN9)*<PWK5(,@SVG2'/DUTC/'2GVR?,(6KWO;*):OWL6(,?RVG2'0EUTA-'5JWP;*):OWK6(-ASUF0'1GVR?,(7MWN8(+>RVG1'1FVS?,(8NWL6(-ATUD/'4JWP:)*=QVG1'1GVR>+):OWJ4'/EUS?+(9OWK4'/EUS?+):PWI2'1GVQ<**=RVF0'3JWO9(+?SUE/'3IWP;**;PWJ5(-ASVF2'/DTUE0'0DUUD0'0DTUE1'/CTUF1'/CTUF1'0DUTC/'3HVR>+(8NWL6(-ATUC-(6LWM6(-CUT@,(9OWI3'0GVQ<**=RVE/'4KWN8(-BTTA,(8NWJ3'0FVQ<**=RVF/'4KWN8(-BTTA,(9OWJ3'1GVQ;)+>SUD.'6MWL5'/EVR=**=RVE/'5LWL5'/EVR=**=RVE/'5LWM6(.CUS@+):OWI3'0FVR=*);PVH2'1GVR=*):PWI3'/EVS?+(9OWK5'.DUTA,(7MWL6(-BTTB-(6LWM7(,ATUC.'5KWN8(,@SUD