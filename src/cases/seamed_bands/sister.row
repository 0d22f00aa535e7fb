(.HWK2'7PVA*,FWL3'5NVD,*AUQ8'0IWJ1'9RT>).HWK1'8PVC,)=ST>)-EWM4'5NVD,*@UQ8'2LWF-)>TR:'1KWG-)>UR:(0IWK3'5MWG.(;RT?),CVO7'2KWH.(<SS<(.FWM3'6OVD,)>TS=),DVP7'1IWJ1'8PVC,*?TR:(0JWI0(:RT>)-EWM3'7PU@),EWL2'8QU?),EWL2':ST>*+BUQ8'2KWH.(<SS=).FWM3'7PVB++AVP8'2KWH/(:RT=(0JWH/(:RU?),EVN5'4MWF-)=TS<(.GWL3'5NWE-)?UR:(/HWJ1'9QU?*,DVO7'0HWL4'4LWG/(;ST?),CVO6'3LWE,*AVP7'2KWH/(;ST=(/HWI/(>UR;(.FWM4'4MWF.(<ST=(.GWK2'8PVB,)>TS;(/IWJ1'8PUA*,DVN5'4MWE,)@UQ8'1KWH/(<ST>),DVO6'2KWG.(<SS<(.GWL3'6OVC+*@UQ8'2LWG/(:RU@*+CVP7'2LWI1'6NWE,)?UR:(/HWK0(;ST>*+BUP7'3MWE,*@UP7'2LWF-)?US>**=RVE0'3IWP:)+>RVF0'4JWN8(-BTTA-(7MWK5'/FVQ<)*>SUE/'4JWO8(-BUS?+);QVG1'2HVP;)+?SUC-(8NWJ3'1GVQ;)+>SUD.(7MWK5'/EVS?+):OWJ3'/EUR=**>SU?)-EWM4'6OVA*-GWJ0(;SS<(.HWJ0(=TR:(0IWJ1'8PVA*,FWL3'5NWG/'8OVD,*AUP7'3MWE,)@UP6'7QU>).HWK2'7PVB++BVP7'2KWH/(;ST>)-FWM4'5NWD,*@UQ8'1JWI0'9QU@),EWL2'9RU?)-EWN6'0HWM4'3LWH0(9QVA++BVP7'1KWI/(:RU@*+AUQ9(0IWJ0(;SS=)-DVO7'1JWI0(:RT?)-EWN5'3LWG.(<SS=)-EVN5'3LWG.(=SS<(/HWL3'3KWI/(;RT?*,CVP7'2KWH/(:RU?)-FWL2'7PUA*,DVO6'2JWI0(:RT>)-FWM4'4MWF.(<ST>),CVP8'1JWI0(9RU?)-FWM4'4LWG.(=TS;(0JWI/(;ST=).FWM4'4MWG/(8PVB++BVP7'1JWI/(<SS<(/HWJ0(:RT>)-EWM4'5NVE-)>TR:(0JWI0(:RT>).GWL2'6OVC+*AVP7'2KWH/(9QU@),EWN5'3KWG-)@VP6'4MWF-(<ST=).GWK1'9RU?)-EWM5'3LWI0'8PVB++CVN5'5OVC+*AUQ9(/GWL3'6OVD,)>