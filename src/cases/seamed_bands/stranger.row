S=)-FWM3'7PVB,)>TS=)-EVN5'3LWG.(;RT>).GWJ0(;ST=),DVO6'3LWE,*AVO6'4NVD,)>TS<(.FWM3'6OVB*+CVO6'2KWH/(:RU?),EVN5'4NWE-)>TS<(-EWM4'6OVA*+DVN4'7PUA*+CVO6'4MVC*,FWJ0(;ST=(.GWK1(:RT>)-EWM3'6PVB+*@UQ9'1JWH.(=TS;(/IWJ0'9QU?)-FWL2'8QU@*,DVO6'1JWI0(:RT?),CVO5'5OVC,*@UQ8'2KWG.)=TS;(0IWI0(:RT=(/IWI0(:RU>)-FWL2':RT=(.GWK1':RT=).GWK1'9RU>).GWJ0(<TR:(0IWI0(;ST=(.GWK2'6OVC++BVO6'4MWF-)=ST=)-EVN5'4MWE-)>TR:(1JWH/(<ST=)-EVN5'5NVD+*AVP6'3MWE,*AVO5'6PUA*+BVP6'3MWF.(;RT>)-FWL3'6OVB++CVN4'6PVC,)=ST>)-EWM4'5OVB++CVN5'4MWD++CVN5'4NVD,*?UQ8'3MVD,*@UQ8'2LWF-)?UQ9'1JWI/(:RT>)-FWL2'8QUA*+BVP6'4NVC+*BVO6'4MWD++BVN5'5NVD,)?UR9'1JWI0'8PVA*,FWL2'9RT>).HWJ0(:RT>).GWK1'9QU>(/IWI0(:RU@*,CVO5'6PUA++AUQ8'3LWF-)?UR:(/HWJ0(;ST=)-FWM3'7QU@*,DVP;)*<QVH2'1GVR>+)9NWK4'/FVR<**>RUD.(7NWJ3'1GVQ<**=QVG0'3JWO:)*=QVH2'0FVR?+(9NWK4'0FVP:(-CUR=**=RVE/'4JWN8(-BUT@+);PVF/'6MWK4'0FVR=+):OWG.(;ST=(/HWI/(<TS;(/HWK2'8PU@)-FWL2'6OVC+*AVP6'4MWE-)>TR:(1JWG.)?UP6'6QU>(/IWI0(:RU>).HWI0(;SS<(/IWI/(=TR;(0IWG-*BVN5'4NVC++DVM3'7QU?)-FWK1'9RT?),CVN4'6PU@*,EWM4'5NVD+*BVN4'8QU?),DVN4'5OVC++BVO5'5OVC,)?TR;(.FWM3'7PU@*,DVN5'4MWE,)@UQ8'1KWG.(<SS<)-FWN5'3LWF-)?UQ7'4NVB++CVM3'8QU>)-FWL3'6OVB*,EWL3'6OVA*,EWM4'4NWE-)?UR:(/HWJ0(:RT=(.GWK2'7OVC+*@UQ9'1KWH/(:RU?*,CVO5'6PVA*,EWL2'9RT>)-FWL2'7PVB++BVO6'3LWG.(=SS=)-EWM2'9RT>).GWK1'9QU?),EWM3'7PUA++AUQ9(/HWM4'3LWH/(;RT?*+BUQ9'0JWJ1'7PVC+*@UR;(-EVO5'5NVC++DVN5'3MWF.)=TS;(0JWH/(:RU?)-EWL2':ST<(/IWJ0(:RT?),DVN5'5OVC++BVP6'3MWE-)@UQ8'2LWG/(:QU@*+CVO7'2KWH/(<ST>)+BUQ9'0JWI/(<ST=)-DVO6'2KWI0(:RU?*,CVO5'5NVB*+DVN6'2KWJ1'8PVC,*?UR;(.FWM4'5NVE-)>TS;(/HWJ0(:RT>)-FWM4'4MWE,)@UQ8'1KWH.(=TS<(-E