S<(.FWL3'6OVC,*@UQ9(0JWI0(9QU@*,CVO6'3MWF.(=SS<(.GWL3'6OVC+*@UQ9'0JWI0(????????????????????????????????????????????????????????????????????????????????????????????????????????????????????????????????????????????????????????????????????????????????????????????????????????????????????????????????????????????????????