S<(.GWL2'7PVC,)=ST?*,CVP8'0HWL3'6OVE.(9QVB+*@UQ9'1KWH/(:RU@*+CVO5'7QU@*,DVN6'3LWG/(;RT>)-FWK1':ST=)-FWL2'9RT?*,CVO6'4NVC++CVN4'6PVA*,DWM3'7QU?)-FWL2'8QU@*,DVN5'4MWD,*BVO5'6OVB*+CVO5'4NVD,)?UQ7'4OVC,)>TS;(0JWJ1'7OVB*+DVM3'7PU@*,DVN5'5NVC+*BVP7'2KWG-)?UQ9'0IWJ0(;ST>),CVO6'4MVD,*BVO7'2LWI0'7OVD,*@UQ9(0IWJ0(:RT>)-FWL2'8QU@)-EWL2'8QU@*,CVP8'0HWL3'6OVE-)=TS<(.FWM3'7PVB+*@UQ9'1JWI0'8PVC,)>TS=),DVO6'2LWH/(9QU@*,DVN5'5NVD,)?UQ8'2LWF-)?UQ8'3LWE-)?UQ7'4NVD-)<ST>)-FWM3'6OVC+*@UQ8'2KWG.(<ST=)-FWM4'5NVC+,EWM4'5NWE-)?TR:(/HWK2'7PVB++AVQ9(0IWK1'9QU@*+CVO6'3MWE-)>TS=),CVQ9(/GWM3'6OVD-)=TS<(.GWK0(;SS=)-EWM4'5OVC++BVN4'8QU@*+AUR:(/HWK2'6OVC++BVP7'2LWH/(9QVA*+CVO6'3LWG-)>TR:(/HWK1(:RT>)-FWM3'6OVD,)>TS<(.FWM3'7PVB+*AUQ8'1KWH/(:RT>)-FWM4'5NWF-)=TS<(.FWN5'1JWJ1'9RU@*+BVP6'5OVD-)<ST=(.GWJ0(:RT=)-FWL2'9QUC-(8NWJ4'/DUS?,(9NWJ4'0FVR=**=RVF0'3IWP:(,ATTA,(9OWI3'/EUR>**=RVE.'6MWL6'.CUS@+):PWH1'3JWN8(-BTTA,(9OWI2'2IWO9)+@SUD.'5KWN8(,@SUC-(9OWE,)?UR9'1JWG-)AVO5'5OVB++BVO5'7QU@*,CVO6'2LWG-)@UQ9(0IWL4'3KWI0(;ST=(.GWK1':RT<(1LWD,*BVP7'2KWH/(<SS=)-EWM4'5OVD,*@UQ:(0IWJ0(:ST>)-DVN5'3MWF-)?UQ8'3MVE,)?UR<),CVQ9(/GWM5'3LWG.(<ST=)-EWN4'5NVE-(<ST?*,CVO5'6OVC,)?TS<)-EVN5'4NVD,)?UR:(/GWL3'7PVC,*?TR;(/GWL2'7PVB++BVP9(/FVN4'5NVE-)=TS=)-FWM4'4NWE,*@UQ8'2LWG.)>TR<(-EVN5'5NVD,*AUQ9(0HWK2'6OVD-)=ST>)-EVN5'4MWE,*@UQ:(/GWL3'7PVA*,DVN4'5OVC+*AUQ9(/HWL4'3LWH/(<ST=)-EVN4'6PVB++BVO6'4NVD,*@UQ:(0IWJ1'8QU@*,DVN5'5NVD,*AVP8'1JWH/(;ST=)-FWM4'4MWF-)?UR;(.FWL2':SS<(/HWK2'7OVC+*AUP7'3MVD,*@UR:(.GWN5'2KWH.(=TR:(0JWI/(;ST?*+BUQ8'1JWI0'9QUA+*AUQ9(0IWJ1'8QUB+*?TS<(-FWM4'6OVD,)>TR;(0IWJ1'7PVC,*@UR:(0IWI/(<ST?*+@TS<(.