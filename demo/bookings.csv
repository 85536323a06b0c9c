booking,room,guests,check_in,check_out,nightly_rate
B1001,single,1,13,15,71
B1002,single,1,8,10,71
B1003,single,1,26,28,72
B1004,double,2,20,24,143
B1005,single,1,3,5,79
B1006,double,2,7,11,119
B1007,double,2,10,11,115
B1008,double,2,18,21,150
B1009,single,1,21,23,100
B1010,double,2,18,21,140
B1011,double,2,20,21,142
B1012,single,1,12,13,70
B1013,double,2,25,26,124
B1014,single,1,5,7,72
B1015,double,1,2,4,117
B1016,family,5,15,21,218
B1017,single,1,24,25,95
B1018,double,2,2,5,125
B1019,family,3,17,23,195
B1020,single,1,21,23,98
B1021,single,1,8,9,74
B1022,single,1,19,20,102
B1023,double,2,19,22,150
B1024,double,2,17,20,146
B1025,family,4,24,30,214
B1026,single,1,2,3,77
B1027,double,2,26,28,115
B1028,double,2,13,15,115
B1029,family,3,24,31,202
B1030,single,1,20,21,99
B1031,double,2,12,13,120
B1032,family,5,21,26,221
B1033,single,1,4,5,82
B1034,family,4,21,26,212
B1035,double,2,6,8,122
B1036,family,5,14,19,216
B1037,double,2,20,21,143
B1038,double,2,8,9,124
B1039,family,5,18,24,217
B1040,single,1,11,12,79
B1041,single,1,12,13,71
B1042,single,1,21,23,99
B1043,family,5,15,19,217
B1044,double,2,19,20,150
B1045,double,2,26,30,118
B1046,family,4,19,26,215
B1047,double,2,17,20,147
B1048,double,1,6,9,111
B1049,double,2,3,6,127
B1050,double,1,16,20,142
B1051,single,1,10,11,76
B1052,double,2,17,19,143
B1053,single,1,4,6,79
B1054,family,5,16,19,223
B1055,double,1,18,22,133
B1056,family,5,15,19,219
B1057,double,2,11,15,121
B1058,family,5,14,17,217
B1059,single,1,8,9,72
B1060,family,5,24,28,223
B1061,double,1,20,23,139
B1062,double,2,19,23,152
B1063,family,4,15,22,212
B1064,family,3,16,23,203
B1065,family,3,17,24,197
B1066,double,1,27,28,114
B1067,single,1,2,3,73
B1068,double,2,13,14,121
B1069,double,1,17,20,141
B1070,double,2,7,11,119
B1071,double,2,27,30,118
B1072,single,1,13,15,79
B1073,double,1,20,22,140
B1074,single,1,21,23,104
B1075,family,3,17,22,199
B1076,family,5,15,19,225
B1077,single,1,11,13,72
B1078,double,1,6,9,106
B1079,family,4,21,26,211
B1080,double,1,6,9,109
B1081,single,1,22,24,103
B1082,double,2,12,14,115
B1083,single,1,24,26,99
B1084,family,3,16,21,200
B1085,single,1,1,3,75
B1086,single,1,16,17,104
B1087,single,1,1,2,73
B1088,family,5,14,21,219
B1089,single,1,21,23,105
B1090,family,4,23,30,207
B1091,double,2,16,17,143
B1092,family,5,16,19,226
B1093,family,5,16,21,222
B1094,family,3,24,31,206
B1095,double,1,10,11,110
B1096,double,2,7,8,127
B1097,family,3,24,28,206
B1098,family,3,14,21,203
B1099,double,1,17,19,138
B1100,double,1,2,4,107
B1101,family,5,19,26,224
B1102,single,1,1,2,78
B1103,double,2,12,15,122
B1104,single,1,16,17,104
B1105,double,2,6,8,119
B1106,family,5,21,26,225
B1107,single,1,26,28,77
B1108,single,1,17,18,105
B1109,double,2,8,12,118
B1110,double,2,17,20,141
B1111,single,1,13,14,78
B1112,single,1,17,19,100
B1113,double,2,7,10,121
B1114,double,1,6,10,113
B1115,single,1,10,11,77
B1116,double,2,11,14,126
B1117,single,1,17,18,106
B1118,double,2,20,24,141
B1119,double,1,25,27,108
B1120,family,4,21,27,205
B1121,family,4,21,25,210
B1122,double,2,23,25,146
B1123,double,2,17,21,149
B1124,double,2,18,19,150
B1125,family,3,14,19,197
B1126,double,2,19,22,150
B1127,single,1,24,25,107
B1128,double,2,7,9,127
B1129,single,1,16,18,104
B1130,double,2,25,26,119
B1131,single,1,23,24,98
B1132,double,1,24,27,142
B1133,double,1,24,28,136
B1134,family,3,16,22,203
B1135,family,4,19,24,209
B1136,double,2,23,26,142
B1137,double,2,23,25,149
B1138,family,5,15,18,223
B1139,double,1,17,20,133
B1140,double,2,26,30,123
B1141,family,3,20,26,204
B1142,family,5,17,21,227
B1143,single,1,7,9,79
B1144,single,1,17,19,100
B1145,family,4,21,25,206
B1146,double,2,15,19,144
B1147,double,1,10,12,113
B1148,family,4,16,20,215
B1149,single,1,16,18,99
B1150,double,2,21,22,143
B1151,double,1,16,19,132
B1152,double,2,26,28,122
B1153,double,1,24,26,136
B1154,family,5,21,28,216
B1155,double,2,10,11,125
B1156,double,1,23,25,136
B1157,double,2,27,28,121
B1158,family,5,21,26,223
B1159,double,2,1,4,119
B1160,double,1,20,24,139
