(5SP2)DWB(4RQ2)DWB(4RP1)EWA(6SO0*FW@(6SP1)EWB(3QR5(?WI,-JV>'5RQ4(?VJ-+GWC)0NU;'7SQ4(>VK.+FWD)0MU<'7SQ4(?VJ-,HWA(2PT8';UM0*EWE*0MU;'8TO2(BWG+-KV>'5RR5'>VK.*FWD)0MU<'6RR5'<UM0)CWH,,IWB)0NU<'5RR7';UN1)AWI,,HWA(2PS7'<VK-+IV?'7TO0*GW?'8TM.+IV='8TN/*FWB(2PS8';UM0)CWG+-IWA)1NU<'5QS8'9TP3(>VL/*DWG+-IWA(2OU:'8SQ4(?VK.+FWC)0NU;'7SP3(@VJ-,HWA(2OT9'9TO2(BWH,-IW@(3PT8':UN1)CWG+-JV?(4QS7'<UM/*EWE*/MU<'7SP2(AWG+.LV<'8TN0*FWB(4RQ3(CWC)3QQ3)DWB(4RP1)FW@'7TN/*HV>'8TN/*GW@(6SP2)CWE)0NT9';UM/*EWD)0NU:'8TP2(AWH,