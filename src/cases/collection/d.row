WF*/MU;'8TP2(BWG+.LV='7SP2)BWF*/NU9';VK-,IV='8TN/+HW>'8TN/+IV='9UL.,JV<':UL-,JV<'9UN/*GWA(4QR5(?VJ,,IW@(3QS7';UM0)CWG+-JV?(3PS8':UN1)BWG+-JV?(4QS6'<VL/*FWD)0NU:'9TO1)BWG+.LV='6SQ4(@VI,,IWA(2PT8':UN1)BWH,-IWA(2OT:'7SQ4'=VM0)CWH,,IWB)0NU<'6RR5'=VL.*FWC)1OT8'=VJ,-KV;';UK,-LU9'=VI+.LU:':UM/*FWC)0NU;'7SQ4(>VL/)CWH,,HWC)/LV>(3PT9'8TP4(>VL/*EWF*.KV?(4QS7';UN0)CWG+.KV>(4QR6'=VL/*EWE*/LV<'6RQ5'>VK.*FWD)0MU;'7SQ4(?VJ-+GWB)1OT:'9TO2(BWG+-KV>'6RQ3(AWH+.LU;':UM.+HW?'7TO0*GW?'7TN/+IV=':UL--KU:'<VJ,-LU:';VK-,JV='7TO1)DWE)0NU:':UN1)CWF*.LV='5RR5