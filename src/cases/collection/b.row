UD/'2HVR>+(8MWM8(+>RVH2'/DUTB-'5JWP;**;PWJ5'-BTUD/'3IWQ<*);PWJ4'.CTTB.'5KWO:)*=QVH2'0FVS?,(8MWL7(-ATUD/'4JWP:)*=QVG1'1GVR=*):PWJ3'/EUS@,(8NWK5'.CUTA-(7MWM7(-ATTB-(6LWM7(-ATUB-(6LWM7(-BTTB-(7MWL6(-BUTA-(7MWL6(-BTTB-(6LWN8(,@SUE/'3IWP;)*<QVH2'0EVS?,(8NWL6(-ATUD.'4JWO:)*=QVH2'1FVR>+)9OWK5'.BTTB-'5KWN9(+?RVF0'2IVP;)*=QVG1'2HWP;)+>SUD.'6LWL6'/EVR=**=RVD.'6MWK4'0FVQ;)+?SUC-(8NWJ3'1GVP;)+?SUC-(7MWK4'/FVR=**=RVF0'4KWN7(-BUTA,(9OWJ3'0FVQ=**<QVG1'2IWP:)+>RVE0'3JWO:)+?RVE/'3JWP:)*=QVH2'0EUSA-'5JWP=+(8LWO;*)8LWP<+(6KWQ?,'4HVSB.'1EUTD0'0DTUE1'0DTUD/'1GVS@,(6KWO9)+=RVG1'1GVQ=**<QVH2'1GVQ=**<QVH2'1GVQ=*);PWI2'0FVR>+):PWJ3'/EUS?+(9NWK5'.CUTA-(7MWM7(,@SUD/'3IWQ<*);OWK5'-ATUE0'2GVR?,(6LWO:)*;OWK6(,@SVG2'/DUTC/'3HVR?,(6KWP<*)9MWN9)*;OWL7(+=QWJ5(,?RVI4'-ASVG2'/CTUD/'2GVS@-(5KWP<*):