TB-(6LWN8(,?SUE/'3IWP;)*=QVG1'1GVR>+):OWJ4'/DUS@,(7MWL6(-ATUC.'5KWN9(+?SVF0'3IWP<**<QVH2'0FVR>+)9OWK4'.CUTA-(7MWM7(,ATUD.'4JWO:)+>RVF0'2HVQ<*);PWI3'0EVS?+(9NWK5'.CUTB-(6LWM8(,@SUD/'4JWP:)*=RVG1'1GVQ=*);PWI3'/EUS@,(8NWL6(-BTTB.'5LWN8(,?SFA:7;BGE>88>EGB;7:BGE?88=DGC;7:AFF?97<DGC<79@FF@97<CGD=88?EGA:7;BGE>88>EGB;7:AGE?88=DGC<79@FF@97<DGD<79@FFA:7;CGD=88?EGA:7;BGE>88>EGB;7:AGF?87=DGC<79@FF@97<CGD=79?FFA:7;CGE=88>EGB:7:BGE>88=EGC;7:AFF?97=DGC<79@FF@97<CGD=78?FGA:7;BGE>88>EVH2'1FVR>+):OWJ4'/DUSA,(7MWM7(-ATUC.'5KWO9)+>RVF0'2HVQ<**<QVH2'0FVR?+)9OWK5'.CUTA-(6LWM7(,@SUD/'4JWO:)+>RVG1'2HVQ=*);PWI3'/EUS?,(8NWL5'.BTTB-(6LWN8(,@SUE/'3IW