??????????????????????????????????????????????????????????????????????????????????????????????????????????????????????TS=)-EWM3'8QUD.(7MWF-*AVP8'0IWK2'6OVF/'6MWG-*AVP9(.EVO5'5NVD,)?UR9'2LWG/(:RU>(/JWG.(=TS;(/IWK3'4LWD*.JWF.(:RU@*,CVN4'8RT=(.HWI/(>UR:(.FWM3'8QU?)-GWJ0(;SS;(0JWG.)>TR8'3NVF/'7OVC*-GWF+-JWF-)=TS<(.FWN5'2KWI0'9QVB+*?TS<),CVQ:(-CUQ9(/HWL3'5NWI2'2IWM6'1IWL2'7PVF0'4KWL4'2JWK2'7PVB*+CVO7'0IWK1'8QU?)-FWL1':RT=)-FWM5'2JWJ1(9RT=(0KWH/(9QUA*+BVP8'0IWL3'4LWG.)=TR:(0JWI/(;SS;(1LWF.(<ST@**@TR;(/HWJ0(:RT=(.GWJ0(<TR9'2LWE,*AUP6'6PUA*,EWL0(=UQ9(0IWJ0(:RT=(0KWD*-HWH/(<ST>),BVP6'5OVA*,DWM3'8QU@*+BUP6'5OVC,)>SS<(/HWK3'4MWG.(;ST>)-EVM3'9RT>)-EWN5'3LWH1'6NWG/'8OVD-)=ST?**?STA,);QVD-(;RUB,)=ST@+*?TT@+);QVF/'6NWH0'8PVF/'7NWH0'7OVF.(:QVD.(7MWJ3'2JWL4'4MWH0'7NWG/'7NWF.(<ST?*+AUR;),CVP6'5OVC,)=ST?**@TS<)-DVO5'7PUA+*@UR9'2LWG/(9QUB+*?TS<(-FWM3'7PU@*,DVN6'1JWJ0(<SS=)-DVO7'1JWI0(:RUB,(:PVD,)?TS>**?SS:'3OV?(0??????????????????????????????????????????????????????????????????????????????????????????????????????????????????????