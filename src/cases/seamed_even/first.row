C.AF.?H.<K.:M.8O-6Q-4S-3U-1V-0W-/X-/X..X..X/-W0-V1-U2-T4-R5-P7.N9.L;.I>.G@.DB.BE.@G.=J.;L.9N.7P-5R-3T-2U-1V-0W-/X..X..X/-W0-W1-V2-T3-S5-Q6-O8.M:.J=.H?.EA.CD.@K-3W.-V4.IB.9R-/X0-Q:.BJ.4V..V3-JA.;Q-0X/-R9.CH.5U-.W3-L@.<O-0X/-S8.DG.6U-.W2-N9.L;.I=.G@.EB.BE.@G.=J.;L.9N.7P-5R-3T-2U-1V-0W-/X..X..X/-W/-W0-V2-T3-S5-Q6-O8.M:.J=.H?.FA.CD.AF.>I.<K.:M.8P-6Q-4S-3U-1V-0W-/X./X..X..X/-W0-V1-U2-S4-R6-P7.N9.K<.I>.G@.DC.BE.?H.=J.;L.8O-7Q-5S-3T-2V-1W-0W-/X..X..X/-W0-W1-U2-T3-R5-Q7-N9.L;.J=.G?.EB.CD.@G.>I.;L.9N.7P-5R-4T-2U-1V-0W-/X..X..X/-X/-W0-V1-U3-S4-Q6-O8.M:.K<.H>.FA.DC.AF.?H.<K.:M.8O-6Q-4S-3T-2V-0W-/X-/X..X..X/-W0-V1-U2-T4-R5-P7.N9.L;.I=.G@.EB.BE.@G.=J.;L.9N.7P-5R-3T-2U-1V-0W-/X..X..X/-W/-W0-V2-T3-S5-Q6-O8.M:.J=.H?.FA.CD.AF.>I.<K.:M.8P-6Q-4S-3U-1V-0W-/X./X..X..X/-W0-V1-U2-S4-R6-P7.N9.K<.I>.G@.DC.BE.?H.=J.;L.8O-7Q-5S-3T-2V-1W-0W-/X..X..X/-W0-W1-U2-T3-R5-Q7-N9.L;.J=.G?.EB.CD.@G.>I.;L.9N.7P-5R-4T-2U-1V-0W-/X..X..X/-X/-W0-V1-U3-S4-Q6-O8.M:.K<.H>.FA.DC.AF.?H.<K.:M.8O-6Q-4S-3T-2V-0W-/X-/X..X..X/-W0-V1-U2-T4-R5-P7.N9.L;.I=.G@.EB.B