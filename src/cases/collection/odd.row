MWM7(-ATUD/'4JWO:)+>RVF0'2HVQ<**<QVG1'2HVQ<)*=RVF0'3IWO:)+?SUD/'5KWN7(-BTTA-(8NWK4'0FVR=**=RVE/'5LWM6'.DVR=**=RVE/'6MWL5'/EVR=**=RVF0'3IWP;)*=QVH2'0EUS@-(6KWO;*):OWL7(+>QVI4'-ASUF1'0EUTB.'3HVR?,(6KWP<*)9NWM9)*<PWK6(,?RVH3'.BTUE0'1FUTA-'4IWQ=+)9NWL7(,@SUE0'3IWP;)*=RVF0'3JWO9(,@TUC-(7MWK5'/EVR>+);QVG1'2IWP:)+?SUD.'5LWM7(-BTTA-(8NWK5'/DUS?+):OWI3'1GVQ<)*>RVG1'0EUTB.'4IWQ=+(8MWN9)*<PWK5(,@SVG2'/DUTC/'2GVR?,(6KWO;*):OWL6(,?RVG2'0EUTA-'5JWP;*):OWK6(-ASUF0'1GVR?,(7MWN8(+>RVG1'1FVS?,(8NWL6(-ATUD/'4JWP:)*=QVG1'1GVR>+):OWJ4'/EUS?+(9OWK4'/EUS?+):PWI2'1GVQ<**=RVF0'3JWO9(+?SUE/'3IWP;**;PWJ5(-ASVF2'/DTUE0'0DUUD0'0DTUE1'/CTUF1'/CTUF1'0DUTC/'3HVR>+(8NWL6(-ATUC-(6LWM6(-CUT@,(9OWI3'0GVQ<**=RVE/'4KWN8(-BTTA,(8NWJ3'0FVQ<**=RVF/'4KWN8(-BTTA,(9OWJ3'1GVQ;)+>SUD.'6MWL5'/EVR=**=RVE/'5LWL5'/EVR=**=RVE/'5LWM6(.CUS@+):OWI3'0FVR=*);PVH2'1GVR=*):PWI3'/EVS?+(9OWK5'.DUTA,(7MWL6(-BTTB-(6LWM7(,ATUC.'5KWN8(,@SUD