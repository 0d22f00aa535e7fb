C.AF.?H.<K.:M.8O-6Q-4S-3U-1V-0W-/X-/X..X..X/-W0-V1-U2-T4-R5-P7.N9.L;.I>.G@.DB.BE.@G.=J.;L.9N.7P-5R-3T-2U-1V-0W-/X..X..X/-W0-W1-V2-T3-S5-Q6-O8.M:.J=.H?.EA.CD.@F.>I.<K.:M.8P-6R-4S-3U-1V-0W-/X..X..X..X/-W0-V1-U3-S4-R6-P8.M:.K<.I>.F@.DC.AE.?H.=J.:M.8O-6Q-5S-3T-2V-1W-0W-/X..X..X/-W0-V1-U2-T3-R5-P7.N9.L;.J=.G@.EB.BD.@G.>I.;L.9N.7P-5R-4T-2U-1V-0W-/X..X..X/-X/-W0-V1-U3-S4-Q6-O8.M:.K<.H?.FA.CC.AF.?H.<K.:M.8O-6Q-4S-3U-1V-0W-/X-/X..X..X/-W0-V1-U2-T4-R5-P7.N9.L;.I>.G@.DB.BE.@G.=J.;L.9N.7P-5R-3T-2U-1V-0W-/X..X..X/-W0-W1-V2-T3-S5-Q6-O8.M:.J=.H?.EA.CD.@F.>I.<K.:M.8P-6R-4S-3U-1V-0W-/X..X..X..X/-W0-V1-U3-S4-R6-P8.M:.K<.I>.F@.DC.AE.?H.=J.:M.8O-6Q-5S-3T-2V-1W-0W-/X..X..X/-W0-V1-U2-T3-R5-P7.N9.L;.J=.G@.EB.BD.@G.>I.;L.9N.7P-5R-4T-2U-1V-0W-/X..X..X/-X/-W0-V1-U3-S4-Q6-O8.M:.K<.H?.FA.CC.AF.?H.<K.:M.8P-0X/-S8.DG.5U-.W2-M?.=N-1X.-T7.EF.6T-.X1-N=.>M-2W.-T6.GE.7S-/X1-O<.?L-2W.-U5.HB.CD.@G.>I.;L.9N.7P-5R-4T-2U-1V-0W-/X..X..X/-X/-W0-V1-U3-S4-Q6-O8.M:.K<.H>.FA.DC.AF.?H.<K.:M.8O-6Q-4S-3T-2V-0W-/X-/X..X..X/-W0-V1-U2-T4-R5-P7.N9.L;.I=.G@.EB.B