student,version,question,answer
s001,spring,q01,B
s001,spring,q02,B
s001,spring,q03,C
s001,spring,q04,B
s001,spring,q05,A
s001,spring,q06,B
s001,spring,q07,C
s001,spring,q08,A
s001,spring,q09,A
s001,spring,q10,A
s001,spring,q11,B
s001,spring,q12,D
s001,spring,q13,D
s001,spring,q14,C
s001,spring,q15,D
s001,spring,q16,D
s002,spring,q01,B
s002,spring,q02,A
s002,spring,q03,C
s002,spring,q04,A
s002,spring,q05,A
s002,spring,q06,D
s002,spring,q07,D
s002,spring,q08,C
s002,spring,q09,D
s002,spring,q10,C
s002,spring,q11,D
s002,spring,q12,D
s002,spring,q13,D
s002,spring,q14,A
s002,spring,q15,B
s002,spring,q16,B
s003,spring,q01,B
s003,spring,q02,A
s003,spring,q03,C
s003,spring,q04,B
s003,spring,q05,A
s003,spring,q06,B
s003,spring,q07,C
s003,spring,q08,A
s003,spring,q09,B
s003,spring,q10,A
s003,spring,q11,B
s003,spring,q12,D
s003,spring,q13,D
s003,spring,q14,C
s003,spring,q15,D
s003,spring,q16,D
s004,spring,q01,B
s004,spring,q02,A
s004,spring,q03,C
s004,spring,q04,B
s004,spring,q05,A
s004,spring,q06,B
s004,spring,q07,D
s004,spring,q08,A
s004,spring,q09,A
s004,spring,q10,D
s004,spring,q11,C
s004,spring,q12,D
s004,spring,q13,D
s004,spring,q14,C
s004,spring,q15,D
s004,spring,q16,D
s005,spring,q01,B
s005,spring,q02,A
s005,spring,q03,C
s005,spring,q04,B
s005,spring,q05,A
s005,spring,q06,B
s005,spring,q07,C
s005,spring,q08,A
s005,spring,q09,A
s005,spring,q10,A
s005,spring,q11,B
s005,spring,q12,C
s005,spring,q13,D
s005,spring,q14,C
s005,spring,q15,B
s005,spring,q16,D
s006,spring,q01,B
s006,spring,q02,A
s006,spring,q03,C
s006,spring,q04,B
s006,spring,q05,A
s006,spring,q06,B
s006,spring,q07,C
s006,spring,q08,A
s006,spring,q09,C
s006,spring,q10,A
s006,spring,q11,B
s006,spring,q12,D
s006,spring,q13,D
s006,spring,q14,A
s006,spring,q15,B
s006,spring,q16,A
s007,spring,q01,B
s007,spring,q02,A
s007,spring,q03,C
s007,spring,q04,B
s007,spring,q05,A
s007,spring,q06,A
s007,spring,q07,B
s007,spring,q08,B
s007,spring,q09,A
s007,spring,q10,A
s007,spring,q11,A
s007,spring,q12,B
s007,spring,q13,D
s007,spring,q14,B
s007,spring,q15,C
s007,spring,q16,B
s008,spring,q01,B
s008,spring,q02,A
s008,spring,q03,C
s008,spring,q04,B
s008,spring,q05,A
s008,spring,q06,D
s008,spring,q07,C
s008,spring,q08,A
s008,spring,q09,A
s008,spring,q10,A
s008,spring,q11,B
s008,spring,q12,D
s008,spring,q13,C
s008,spring,q14,C
s008,spring,q15,D
s008,spring,q16,D
s009,spring,q01,B
s009,spring,q02,C
s009,spring,q03,C
s009,spring,q04,B
s009,spring,q05,A
s009,spring,q06,B
s009,spring,q07,A
s009,spring,q08,A
s009,spring,q09,D
s009,spring,q10,A
s009,spring,q11,C
s009,spring,q12,D
s009,spring,q13,D
s009,spring,q14,C
s009,spring,q15,D
s009,spring,q16,D
s010,spring,q01,D
s010,spring,q02,A
s010,spring,q03,C
s010,spring,q04,B
s010,spring,q05,B
s010,spring,q06,A
s010,spring,q07,C
s010,spring,q08,A
s010,spring,q09,D
s010,spring,q10,A
s010,spring,q11,A
s010,spring,q12,D
s010,spring,q13,B
s010,spring,q14,D
s010,spring,q15,C
s010,spring,q16,D
s011,spring,q01,B
s011,spring,q02,A
s011,spring,q03,C
s011,spring,q04,B
s011,spring,q05,A
s011,spring,q06,B
s011,spring,q07,C
s011,spring,q08,A
s011,spring,q09,A
s011,spring,q10,A
s011,spring,q11,B
s011,spring,q12,D
s011,spring,q13,D
s011,spring,q14,A
s011,spring,q15,D
s011,spring,q16,D
s012,spring,q01,B
s012,spring,q02,A
s012,spring,q03,C
s012,spring,q04,B
s012,spring,q05,A
s012,spring,q06,B
s012,spring,q07,C
s012,spring,q08,A
s012,spring,q09,A
s012,spring,q10,A
s012,spring,q11,B
s012,spring,q12,D
s012,spring,q13,D
s012,spring,q14,D
s012,spring,q15,D
s012,spring,q16,B
s013,spring,q01,B
s013,spring,q02,A
s013,spring,q03,C
s013,spring,q04,B
s013,spring,q05,A
s013,spring,q06,B
s013,spring,q07,C
s013,spring,q08,A
s013,spring,q09,A
s013,spring,q10,A
s013,spring,q11,B
s013,spring,q12,D
s013,spring,q13,D
s013,spring,q14,C
s013,spring,q15,D
s013,spring,q16,D
s014,spring,q01,B
s014,spring,q02,B
s014,spring,q03,C
s014,spring,q04,B
s014,spring,q05,B
s014,spring,q06,B
s014,spring,q07,C
s014,spring,q08,C
s014,spring,q09,A
s014,spring,q10,A
s014,spring,q11,B
s014,spring,q12,B
s014,spring,q13,B
s014,spring,q14,B
s014,spring,q15,C
s014,spring,q16,A
s015,spring,q01,B
s015,spring,q02,A
s015,spring,q03,C
s015,spring,q04,B
s015,spring,q05,A
s015,spring,q06,B
s015,spring,q07,C
s015,spring,q08,A
s015,spring,q09,A
s015,spring,q10,A
s015,spring,q11,C
s015,spring,q12,D
s015,spring,q13,D
s015,spring,q14,C
s015,spring,q15,D
s015,spring,q16,D
s016,spring,q01,B
s016,spring,q02,A
s016,spring,q03,C
s016,spring,q04,B
s016,spring,q05,A
s016,spring,q06,B
s016,spring,q07,C
s016,spring,q08,A
s016,spring,q09,A
s016,spring,q10,A
s016,spring,q11,B
s016,spring,q12,D
s016,spring,q13,D
s016,spring,q14,C
s016,spring,q15,B
s016,spring,q16,D
s017,spring,q01,B
s017,spring,q02,A
s017,spring,q03,C
s017,spring,q04,B
s017,spring,q05,A
s017,spring,q06,B
s017,spring,q07,C
s017,spring,q08,A
s017,spring,q09,A
s017,spring,q10,A
s017,spring,q11,B
s017,spring,q12,D
s017,spring,q13,A
s017,spring,q14,C
s017,spring,q15,D
s017,spring,q16,D
s018,spring,q01,B
s018,spring,q02,A
s018,spring,q03,C
s018,spring,q04,B
s018,spring,q05,A
s018,spring,q06,B
s018,spring,q07,C
s018,spring,q08,A
s018,spring,q09,A
s018,spring,q10,A
s018,spring,q11,B
s018,spring,q12,B
s018,spring,q13,D
s018,spring,q14,D
s018,spring,q15,D
s018,spring,q16,D
s019,spring,q01,B
s019,spring,q02,A
s019,spring,q03,C
s019,spring,q04,B
s019,spring,q05,A
s019,spring,q06,B
s019,spring,q07,D
s019,spring,q08,A
s019,spring,q09,A
s019,spring,q10,A
s019,spring,q11,B
s019,spring,q12,D
s019,spring,q13,D
s019,spring,q14,C
s019,spring,q15,D
s019,spring,q16,C
s020,spring,q01,B
s020,spring,q02,A
s020,spring,q03,C
s020,spring,q04,B
s020,spring,q05,A
s020,spring,q06,B
s020,spring,q07,C
s020,spring,q08,A
s020,spring,q09,A
s020,spring,q10,A
s020,spring,q11,A
s020,spring,q12,D
s020,spring,q13,D
s020,spring,q14,C
s020,spring,q15,D
s020,spring,q16,D
s021,spring,q01,B
s021,spring,q02,A
s021,spring,q03,C
s021,spring,q04,B
s021,spring,q05,A
s021,spring,q06,C
s021,spring,q07,D
s021,spring,q08,B
s021,spring,q09,A
s021,spring,q10,A
s021,spring,q11,B
s021,spring,q12,C
s021,spring,q13,C
s021,spring,q14,C
s021,spring,q15,C
s021,spring,q16,D
s022,spring,q01,B
s022,spring,q02,A
s022,spring,q03,C
s022,spring,q04,B
s022,spring,q05,A
s022,spring,q06,B
s022,spring,q07,D
s022,spring,q08,D
s022,spring,q09,A
s022,spring,q10,A
s022,spring,q11,B
s022,spring,q12,D
s022,spring,q13,D
s022,spring,q14,C
s022,spring,q15,D
s022,spring,q16,D
s023,spring,q01,B
s023,spring,q02,A
s023,spring,q03,D
s023,spring,q04,D
s023,spring,q05,A
s023,spring,q06,B
s023,spring,q07,B
s023,spring,q08,A
s023,spring,q09,A
s023,spring,q10,A
s023,spring,q11,A
s023,spring,q12,D
s023,spring,q13,B
s023,spring,q14,B
s023,spring,q15,D
s023,spring,q16,B
s024,spring,q01,D
s024,spring,q02,A
s024,spring,q03,C
s024,spring,q04,B
s024,spring,q05,A
s024,spring,q06,D
s024,spring,q07,C
s024,spring,q08,B
s024,spring,q09,C
s024,spring,q10,A
s024,spring,q11,D
s024,spring,q12,D
s024,spring,q13,C
s024,spring,q14,B
s024,spring,q15,A
s024,spring,q16,C
s025,spring,q01,B
s025,spring,q02,A
s025,spring,q03,C
s025,spring,q04,B
s025,spring,q05,A
s025,spring,q06,B
s025,spring,q07,C
s025,spring,q08,A
s025,spring,q09,B
s025,spring,q10,A
s025,spring,q11,B
s025,spring,q12,D
s025,spring,q13,D
s025,spring,q14,C
s025,spring,q15,D
s025,spring,q16,D
s026,spring,q01,B
s026,spring,q02,A
s026,spring,q03,C
s026,spring,q04,B
s026,spring,q05,A
s026,spring,q06,B
s026,spring,q07,C
s026,spring,q08,A
s026,spring,q09,A
s026,spring,q10,A
s026,spring,q11,B
s026,spring,q12,D
s026,spring,q13,D
s026,spring,q14,C
s026,spring,q15,D
s026,spring,q16,D
s027,spring,q01,A
s027,spring,q02,A
s027,spring,q03,B
s027,spring,q04,B
s027,spring,q05,A
s027,spring,q06,B
s027,spring,q07,A
s027,spring,q08,A
s027,spring,q09,A
s027,spring,q10,A
s027,spring,q11,B
s027,spring,q12,D
s027,spring,q13,B
s027,spring,q14,A
s027,spring,q15,D
s027,spring,q16,D
s028,spring,q01,B
s028,spring,q02,A
s028,spring,q03,C
s028,spring,q04,A
s028,spring,q05,A
s028,spring,q06,B
s028,spring,q07,D
s028,spring,q08,A
s028,spring,q09,A
s028,spring,q10,A
s028,spring,q11,B
s028,spring,q12,D
s028,spring,q13,D
s028,spring,q14,C
s028,spring,q15,D
s028,spring,q16,D
s029,spring,q01,B
s029,spring,q02,A
s029,spring,q03,C
s029,spring,q04,B
s029,spring,q05,C
s029,spring,q06,B
s029,spring,q07,C
s029,spring,q08,A
s029,spring,q09,A
s029,spring,q10,A
s029,spring,q11,B
s029,spring,q12,D
s029,spring,q13,D
s029,spring,q14,D
s029,spring,q15,D
s029,spring,q16,B
s030,spring,q01,B
s030,spring,q02,A
s030,spring,q03,C
s030,spring,q04,B
s030,spring,q05,A
s030,spring,q06,B
s030,spring,q07,C
s030,spring,q08,B
s030,spring,q09,D
s030,spring,q10,C
s030,spring,q11,B
s030,spring,q12,D
s030,spring,q13,D
s030,spring,q14,C
s030,spring,q15,D
s030,spring,q16,D
s031,spring,q01,B
s031,spring,q02,A
s031,spring,q03,C
s031,spring,q04,B
s031,spring,q05,A
s031,spring,q06,B
s031,spring,q07,C
s031,spring,q08,A
s031,spring,q09,B
s031,spring,q10,A
s031,spring,q11,B
s031,spring,q12,B
s031,spring,q13,B
s031,spring,q14,C
s031,spring,q15,D
s031,spring,q16,C
s032,spring,q01,B
s032,spring,q02,B
s032,spring,q03,C
s032,spring,q04,B
s032,spring,q05,A
s032,spring,q06,A
s032,spring,q07,D
s032,spring,q08,A
s032,spring,q09,C
s032,spring,q10,A
s032,spring,q11,A
s032,spring,q12,A
s032,spring,q13,D
s032,spring,q14,C
s032,spring,q15,A
s032,spring,q16,C
s033,spring,q01,B
s033,spring,q02,A
s033,spring,q03,C
s033,spring,q04,B
s033,spring,q05,A
s033,spring,q06,B
s033,spring,q07,A
s033,spring,q08,C
s033,spring,q09,A
s033,spring,q10,A
s033,spring,q11,A
s033,spring,q12,A
s033,spring,q13,A
s033,spring,q14,D
s033,spring,q15,A
s033,spring,q16,D
s034,spring,q01,B
s034,spring,q02,C
s034,spring,q03,C
s034,spring,q04,B
s034,spring,q05,A
s034,spring,q06,B
s034,spring,q07,D
s034,spring,q08,A
s034,spring,q09,D
s034,spring,q10,B
s034,spring,q11,D
s034,spring,q12,A
s034,spring,q13,D
s034,spring,q14,B
s034,spring,q15,A
s034,spring,q16,A
s035,spring,q01,B
s035,spring,q02,A
s035,spring,q03,C
s035,spring,q04,C
s035,spring,q05,A
s035,spring,q06,B
s035,spring,q07,A
s035,spring,q08,B
s035,spring,q09,A
s035,spring,q10,B
s035,spring,q11,B
s035,spring,q12,A
s035,spring,q13,D
s035,spring,q14,B
s035,spring,q15,A
s035,spring,q16,B
s036,spring,q01,B
s036,spring,q02,A
s036,spring,q03,C
s036,spring,q04,B
s036,spring,q05,A
s036,spring,q06,B
s036,spring,q07,C
s036,spring,q08,A
s036,spring,q09,A
s036,spring,q10,A
s036,spring,q11,B
s036,spring,q12,D
s036,spring,q13,D
s036,spring,q14,C
s036,spring,q15,D
s036,spring,q16,D
s037,spring,q01,B
s037,spring,q02,B
s037,spring,q03,C
s037,spring,q04,B
s037,spring,q05,A
s037,spring,q06,A
s037,spring,q07,C
s037,spring,q08,C
s037,spring,q09,A
s037,spring,q10,D
s037,spring,q11,A
s037,spring,q12,B
s037,spring,q13,D
s037,spring,q14,B
s037,spring,q15,A
s037,spring,q16,B
s038,spring,q01,B
s038,spring,q02,A
s038,spring,q03,C
s038,spring,q04,B
s038,spring,q05,A
s038,spring,q06,B
s038,spring,q07,C
s038,spring,q08,A
s038,spring,q09,A
s038,spring,q10,A
s038,spring,q11,B
s038,spring,q12,A
s038,spring,q13,D
s038,spring,q14,C
s038,spring,q15,D
s038,spring,q16,B
s039,spring,q01,B
s039,spring,q02,A
s039,spring,q03,C
s039,spring,q04,B
s039,spring,q05,A
s039,spring,q06,B
s039,spring,q07,C
s039,spring,q08,A
s039,spring,q09,A
s039,spring,q10,A
s039,spring,q11,B
s039,spring,q12,C
s039,spring,q13,D
s039,spring,q14,C
s039,spring,q15,A
s039,spring,q16,D
s040,spring,q01,C
s040,spring,q02,C
s040,spring,q03,C
s040,spring,q04,A
s040,spring,q05,C
s040,spring,q06,A
s040,spring,q07,C
s040,spring,q08,D
s040,spring,q09,B
s040,spring,q10,C
s040,spring,q11,D
s040,spring,q12,C
s040,spring,q13,C
s040,spring,q14,B
s040,spring,q15,C
s040,spring,q16,B
s041,spring,q01,B
s041,spring,q02,A
s041,spring,q03,C
s041,spring,q04,D
s041,spring,q05,A
s041,spring,q06,B
s041,spring,q07,C
s041,spring,q08,A
s041,spring,q09,A
s041,spring,q10,A
s041,spring,q11,B
s041,spring,q12,D
s041,spring,q13,D
s041,spring,q14,C
s041,spring,q15,A
s041,spring,q16,B
s042,spring,q01,B
s042,spring,q02,A
s042,spring,q03,C
s042,spring,q04,B
s042,spring,q05,D
s042,spring,q06,B
s042,spring,q07,C
s042,spring,q08,A
s042,spring,q09,A
s042,spring,q10,D
s042,spring,q11,A
s042,spring,q12,C
s042,spring,q13,A
s042,spring,q14,C
s042,spring,q15,A
s042,spring,q16,D
s043,spring,q01,B
s043,spring,q02,A
s043,spring,q03,C
s043,spring,q04,B
s043,spring,q05,A
s043,spring,q06,B
s043,spring,q07,C
s043,spring,q08,A
s043,spring,q09,D
s043,spring,q10,A
s043,spring,q11,B
s043,spring,q12,C
s043,spring,q13,D
s043,spring,q14,A
s043,spring,q15,B
s043,spring,q16,B
s044,spring,q01,B
s044,spring,q02,A
s044,spring,q03,C
s044,spring,q04,B
s044,spring,q05,A
s044,spring,q06,B
s044,spring,q07,C
s044,spring,q08,A
s044,spring,q09,A
s044,spring,q10,A
s044,spring,q11,B
s044,spring,q12,D
s044,spring,q13,D
s044,spring,q14,C
s044,spring,q15,D
s044,spring,q16,D
s045,spring,q01,B
s045,spring,q02,A
s045,spring,q03,C
s045,spring,q04,B
s045,spring,q05,A
s045,spring,q06,B
s045,spring,q07,C
s045,spring,q08,A
s045,spring,q09,A
s045,spring,q10,D
s045,spring,q11,B
s045,spring,q12,D
s045,spring,q13,D
s045,spring,q14,C
s045,spring,q15,A
s045,spring,q16,D
s046,spring,q01,B
s046,spring,q02,A
s046,spring,q03,C
s046,spring,q04,B
s046,spring,q05,A
s046,spring,q06,B
s046,spring,q07,B
s046,spring,q08,A
s046,spring,q09,C
s046,spring,q10,A
s046,spring,q11,B
s046,spring,q12,D
s046,spring,q13,C
s046,spring,q14,A
s046,spring,q15,C
s046,spring,q16,B
s047,spring,q01,B
s047,spring,q02,A
s047,spring,q03,C
s047,spring,q04,B
s047,spring,q05,A
s047,spring,q06,B
s047,spring,q07,A
s047,spring,q08,A
s047,spring,q09,D
s047,spring,q10,A
s047,spring,q11,A
s047,spring,q12,D
s047,spring,q13,D
s047,spring,q14,B
s047,spring,q15,B
s047,spring,q16,D
s048,spring,q01,B
s048,spring,q02,A
s048,spring,q03,C
s048,spring,q04,B
s048,spring,q05,A
s048,spring,q06,B
s048,spring,q07,C
s048,spring,q08,A
s048,spring,q09,A
s048,spring,q10,A
s048,spring,q11,B
s048,spring,q12,D
s048,spring,q13,D
s048,spring,q14,C
s048,spring,q15,D
s048,spring,q16,D
s049,spring,q01,B
s049,spring,q02,A
s049,spring,q03,C
s049,spring,q04,B
s049,spring,q05,A
s049,spring,q06,B
s049,spring,q07,C
s049,spring,q08,A
s049,spring,q09,A
s049,spring,q10,A
s049,spring,q11,A
s049,spring,q12,D
s049,spring,q13,D
s049,spring,q14,C
s049,spring,q15,D
s049,spring,q16,D
s050,spring,q01,B
s050,spring,q02,A
s050,spring,q03,C
s050,spring,q04,B
s050,spring,q05,A
s050,spring,q06,B
s050,spring,q07,C
s050,spring,q08,A
s050,spring,q09,A
s050,spring,q10,A
s050,spring,q11,B
s050,spring,q12,D
s050,spring,q13,D
s050,spring,q14,B
s050,spring,q15,D
s050,spring,q16,D
s051,spring,q01,B
s051,spring,q02,A
s051,spring,q03,C
s051,spring,q04,B
s051,spring,q05,A
s051,spring,q06,B
s051,spring,q07,D
s051,spring,q08,A
s051,spring,q09,A
s051,spring,q10,A
s051,spring,q11,B
s051,spring,q12,D
s051,spring,q13,D
s051,spring,q14,B
s051,spring,q15,D
s051,spring,q16,D
s052,spring,q01,B
s052,spring,q02,A
s052,spring,q03,D
s052,spring,q04,D
s052,spring,q05,A
s052,spring,q06,B
s052,spring,q07,D
s052,spring,q08,A
s052,spring,q09,A
s052,spring,q10,A
s052,spring,q11,B
s052,spring,q12,A
s052,spring,q13,D
s052,spring,q14,B
s052,spring,q15,C
s052,spring,q16,B
s053,spring,q01,B
s053,spring,q02,A
s053,spring,q03,C
s053,spring,q04,B
s053,spring,q05,A
s053,spring,q06,B
s053,spring,q07,C
s053,spring,q08,A
s053,spring,q09,A
s053,spring,q10,A
s053,spring,q11,B
s053,spring,q12,D
s053,spring,q13,D
s053,spring,q14,B
s053,spring,q15,C
s053,spring,q16,D
s054,spring,q01,B
s054,spring,q02,B
s054,spring,q03,C
s054,spring,q04,A
s054,spring,q05,C
s054,spring,q06,B
s054,spring,q07,D
s054,spring,q08,C
s054,spring,q09,B
s054,spring,q10,A
s054,spring,q11,C
s054,spring,q12,C
s054,spring,q13,C
s054,spring,q14,A
s054,spring,q15,A
s054,spring,q16,D
s055,spring,q01,B
s055,spring,q02,A
s055,spring,q03,A
s055,spring,q04,B
s055,spring,q05,B
s055,spring,q06,B
s055,spring,q07,C
s055,spring,q08,D
s055,spring,q09,C
s055,spring,q10,B
s055,spring,q11,A
s055,spring,q12,D
s055,spring,q13,D
s055,spring,q14,B
s055,spring,q15,A
s055,spring,q16,B
s056,spring,q01,B
s056,spring,q02,A
s056,spring,q03,C
s056,spring,q04,B
s056,spring,q05,A
s056,spring,q06,B
s056,spring,q07,C
s056,spring,q08,A
s056,spring,q09,A
s056,spring,q10,D
s056,spring,q11,C
s056,spring,q12,B
s056,spring,q13,C
s056,spring,q14,C
s056,spring,q15,C
s056,spring,q16,B
s057,spring,q01,B
s057,spring,q02,B
s057,spring,q03,C
s057,spring,q04,D
s057,spring,q05,A
s057,spring,q06,B
s057,spring,q07,A
s057,spring,q08,C
s057,spring,q09,C
s057,spring,q10,D
s057,spring,q11,D
s057,spring,q12,C
s057,spring,q13,C
s057,spring,q14,A
s057,spring,q15,C
s057,spring,q16,B
s058,spring,q01,C
s058,spring,q02,B
s058,spring,q03,A
s058,spring,q04,B
s058,spring,q05,A
s058,spring,q06,B
s058,spring,q07,B
s058,spring,q08,D
s058,spring,q09,A
s058,spring,q10,A
s058,spring,q11,D
s058,spring,q12,D
s058,spring,q13,A
s058,spring,q14,D
s058,spring,q15,A
s058,spring,q16,C
s059,spring,q01,B
s059,spring,q02,A
s059,spring,q03,C
s059,spring,q04,B
s059,spring,q05,A
s059,spring,q06,B
s059,spring,q07,C
s059,spring,q08,A
s059,spring,q09,D
s059,spring,q10,A
s059,spring,q11,D
s059,spring,q12,D
s059,spring,q13,D
s059,spring,q14,C
s059,spring,q15,A
s059,spring,q16,D
s060,spring,q01,B
s060,spring,q02,A
s060,spring,q03,C
s060,spring,q04,A
s060,spring,q05,A
s060,spring,q06,B
s060,spring,q07,C
s060,spring,q08,D
s060,spring,q09,A
s060,spring,q10,A
s060,spring,q11,C
s060,spring,q12,D
s060,spring,q13,D
s060,spring,q14,C
s060,spring,q15,A
s060,spring,q16,A
s061,spring,q01,B
s061,spring,q02,A
s061,spring,q03,C
s061,spring,q04,B
s061,spring,q05,A
s061,spring,q06,B
s061,spring,q07,C
s061,spring,q08,A
s061,spring,q09,A
s061,spring,q10,B
s061,spring,q11,D
s061,spring,q12,D
s061,spring,q13,B
s061,spring,q14,A
s061,spring,q15,D
s061,spring,q16,D
s062,spring,q01,C
s062,spring,q02,A
s062,spring,q03,A
s062,spring,q04,D
s062,spring,q05,B
s062,spring,q06,C
s062,spring,q07,C
s062,spring,q08,D
s062,spring,q09,A
s062,spring,q10,B
s062,spring,q11,C
s062,spring,q12,C
s062,spring,q13,B
s062,spring,q14,D
s062,spring,q15,B
s062,spring,q16,C
s063,spring,q01,B
s063,spring,q02,A
s063,spring,q03,C
s063,spring,q04,B
s063,spring,q05,A
s063,spring,q06,B
s063,spring,q07,C
s063,spring,q08,A
s063,spring,q09,A
s063,spring,q10,D
s063,spring,q11,B
s063,spring,q12,D
s063,spring,q13,D
s063,spring,q14,D
s063,spring,q15,D
s063,spring,q16,D
s064,spring,q01,D
s064,spring,q02,A
s064,spring,q03,C
s064,spring,q04,B
s064,spring,q05,A
s064,spring,q06,A
s064,spring,q07,C
s064,spring,q08,C
s064,spring,q09,D
s064,spring,q10,B
s064,spring,q11,A
s064,spring,q12,A
s064,spring,q13,B
s064,spring,q14,B
s064,spring,q15,A
s064,spring,q16,A
s065,spring,q01,B
s065,spring,q02,A
s065,spring,q03,C
s065,spring,q04,B
s065,spring,q05,A
s065,spring,q06,C
s065,spring,q07,C
s065,spring,q08,A
s065,spring,q09,A
s065,spring,q10,A
s065,spring,q11,C
s065,spring,q12,C
s065,spring,q13,B
s065,spring,q14,D
s065,spring,q15,C
s065,spring,q16,A
s066,spring,q01,B
s066,spring,q02,A
s066,spring,q03,C
s066,spring,q04,B
s066,spring,q05,A
s066,spring,q06,B
s066,spring,q07,C
s066,spring,q08,A
s066,spring,q09,A
s066,spring,q10,A
s066,spring,q11,B
s066,spring,q12,D
s066,spring,q13,D
s066,spring,q14,C
s066,spring,q15,D
s066,spring,q16,D
s067,spring,q01,B
s067,spring,q02,A
s067,spring,q03,C
s067,spring,q04,B
s067,spring,q05,B
s067,spring,q06,B
s067,spring,q07,C
s067,spring,q08,A
s067,spring,q09,B
s067,spring,q10,A
s067,spring,q11,B
s067,spring,q12,D
s067,spring,q13,D
s067,spring,q14,C
s067,spring,q15,D
s067,spring,q16,D
s068,spring,q01,B
s068,spring,q02,A
s068,spring,q03,C
s068,spring,q04,A
s068,spring,q05,B
s068,spring,q06,B
s068,spring,q07,A
s068,spring,q08,A
s068,spring,q09,A
s068,spring,q10,A
s068,spring,q11,B
s068,spring,q12,D
s068,spring,q13,D
s068,spring,q14,C
s068,spring,q15,C
s068,spring,q16,B
s069,spring,q01,B
s069,spring,q02,A
s069,spring,q03,A
s069,spring,q04,C
s069,spring,q05,A
s069,spring,q06,B
s069,spring,q07,A
s069,spring,q08,D
s069,spring,q09,A
s069,spring,q10,D
s069,spring,q11,B
s069,spring,q12,B
s069,spring,q13,B
s069,spring,q14,B
s069,spring,q15,C
s069,spring,q16,D
s070,spring,q01,B
s070,spring,q02,A
s070,spring,q03,C
s070,spring,q04,B
s070,spring,q05,A
s070,spring,q06,B
s070,spring,q07,C
s070,spring,q08,A
s070,spring,q09,A
s070,spring,q10,C
s070,spring,q11,B
s070,spring,q12,B
s070,spring,q13,D
s070,spring,q14,C
s070,spring,q15,C
s070,spring,q16,A
s071,spring,q01,B
s071,spring,q02,A
s071,spring,q03,C
s071,spring,q04,B
s071,spring,q05,A
s071,spring,q06,B
s071,spring,q07,C
s071,spring,q08,A
s071,spring,q09,A
s071,spring,q10,A
s071,spring,q11,B
s071,spring,q12,D
s071,spring,q13,D
s071,spring,q14,C
s071,spring,q15,D
s071,spring,q16,D
s072,spring,q01,B
s072,spring,q02,A
s072,spring,q03,D
s072,spring,q04,B
s072,spring,q05,D
s072,spring,q06,A
s072,spring,q07,D
s072,spring,q08,C
s072,spring,q09,A
s072,spring,q10,D
s072,spring,q11,B
s072,spring,q12,C
s072,spring,q13,C
s072,spring,q14,C
s072,spring,q15,A
s072,spring,q16,C
s073,spring,q01,B
s073,spring,q02,A
s073,spring,q03,C
s073,spring,q04,B
s073,spring,q05,A
s073,spring,q06,B
s073,spring,q07,C
s073,spring,q08,A
s073,spring,q09,A
s073,spring,q10,A
s073,spring,q11,B
s073,spring,q12,D
s073,spring,q13,D
s073,spring,q14,A
s073,spring,q15,D
s073,spring,q16,D
s074,spring,q01,B
s074,spring,q02,A
s074,spring,q03,C
s074,spring,q04,B
s074,spring,q05,B
s074,spring,q06,B
s074,spring,q07,C
s074,spring,q08,A
s074,spring,q09,A
s074,spring,q10,A
s074,spring,q11,B
s074,spring,q12,D
s074,spring,q13,B
s074,spring,q14,C
s074,spring,q15,C
s074,spring,q16,A
s075,spring,q01,B
s075,spring,q02,A
s075,spring,q03,C
s075,spring,q04,B
s075,spring,q05,A
s075,spring,q06,B
s075,spring,q07,D
s075,spring,q08,A
s075,spring,q09,A
s075,spring,q10,A
s075,spring,q11,B
s075,spring,q12,D
s075,spring,q13,A
s075,spring,q14,D
s075,spring,q15,D
s075,spring,q16,B
s076,spring,q01,B
s076,spring,q02,A
s076,spring,q03,C
s076,spring,q04,B
s076,spring,q05,A
s076,spring,q06,B
s076,spring,q07,C
s076,spring,q08,A
s076,spring,q09,A
s076,spring,q10,A
s076,spring,q11,B
s076,spring,q12,C
s076,spring,q13,D
s076,spring,q14,C
s076,spring,q15,D
s076,spring,q16,D
s077,spring,q01,B
s077,spring,q02,A
s077,spring,q03,C
s077,spring,q04,B
s077,spring,q05,A
s077,spring,q06,B
s077,spring,q07,C
s077,spring,q08,A
s077,spring,q09,B
s077,spring,q10,A
s077,spring,q11,C
s077,spring,q12,D
s077,spring,q13,D
s077,spring,q14,C
s077,spring,q15,D
s077,spring,q16,D
s078,spring,q01,B
s078,spring,q02,A
s078,spring,q03,A
s078,spring,q04,B
s078,spring,q05,A
s078,spring,q06,C
s078,spring,q07,C
s078,spring,q08,C
s078,spring,q09,A
s078,spring,q10,D
s078,spring,q11,D
s078,spring,q12,B
s078,spring,q13,C
s078,spring,q14,C
s078,spring,q15,A
s078,spring,q16,C
s079,spring,q01,B
s079,spring,q02,A
s079,spring,q03,A
s079,spring,q04,B
s079,spring,q05,A
s079,spring,q06,B
s079,spring,q07,C
s079,spring,q08,A
s079,spring,q09,A
s079,spring,q10,A
s079,spring,q11,C
s079,spring,q12,C
s079,spring,q13,A
s079,spring,q14,A
s079,spring,q15,D
s079,spring,q16,B
s080,spring,q01,B
s080,spring,q02,C
s080,spring,q03,C
s080,spring,q04,B
s080,spring,q05,A
s080,spring,q06,B
s080,spring,q07,D
s080,spring,q08,A
s080,spring,q09,A
s080,spring,q10,A
s080,spring,q11,A
s080,spring,q12,B
s080,spring,q13,D
s080,spring,q14,C
s080,spring,q15,C
s080,spring,q16,D
s081,autumn,q09,C
s081,autumn,q10,B
s081,autumn,q11,B
s081,autumn,q12,D
s081,autumn,q13,D
s081,autumn,q14,B
s081,autumn,q15,C
s081,autumn,q16,D
s081,autumn,q17,C
s081,autumn,q18,D
s081,autumn,q19,D
s081,autumn,q20,B
s081,autumn,q21,A
s081,autumn,q22,D
s081,autumn,q23,D
s081,autumn,q24,A
s082,autumn,q09,A
s082,autumn,q10,A
s082,autumn,q11,B
s082,autumn,q12,B
s082,autumn,q13,D
s082,autumn,q14,C
s082,autumn,q15,D
s082,autumn,q16,D
s082,autumn,q17,A
s082,autumn,q18,C
s082,autumn,q19,B
s082,autumn,q20,D
s082,autumn,q21,B
s082,autumn,q22,D
s082,autumn,q23,B
s082,autumn,q24,A
s083,autumn,q09,A
s083,autumn,q10,D
s083,autumn,q11,A
s083,autumn,q12,D
s083,autumn,q13,D
s083,autumn,q14,D
s083,autumn,q15,D
s083,autumn,q16,D
s083,autumn,q17,B
s083,autumn,q18,A
s083,autumn,q19,C
s083,autumn,q20,A
s083,autumn,q21,B
s083,autumn,q22,C
s083,autumn,q23,D
s083,autumn,q24,C
s084,autumn,q09,A
s084,autumn,q10,A
s084,autumn,q11,B
s084,autumn,q12,D
s084,autumn,q13,B
s084,autumn,q14,C
s084,autumn,q15,D
s084,autumn,q16,A
s084,autumn,q17,C
s084,autumn,q18,B
s084,autumn,q19,B
s084,autumn,q20,B
s084,autumn,q21,A
s084,autumn,q22,A
s084,autumn,q23,B
s084,autumn,q24,C
s085,autumn,q09,D
s085,autumn,q10,A
s085,autumn,q11,B
s085,autumn,q12,D
s085,autumn,q13,D
s085,autumn,q14,C
s085,autumn,q15,C
s085,autumn,q16,A
s085,autumn,q17,C
s085,autumn,q18,C
s085,autumn,q19,B
s085,autumn,q20,B
s085,autumn,q21,B
s085,autumn,q22,A
s085,autumn,q23,D
s085,autumn,q24,A
s086,autumn,q09,D
s086,autumn,q10,A
s086,autumn,q11,B
s086,autumn,q12,B
s086,autumn,q13,D
s086,autumn,q14,C
s086,autumn,q15,D
s086,autumn,q16,C
s086,autumn,q17,C
s086,autumn,q18,C
s086,autumn,q19,B
s086,autumn,q20,D
s086,autumn,q21,B
s086,autumn,q22,A
s086,autumn,q23,C
s086,autumn,q24,C
s087,autumn,q09,A
s087,autumn,q10,A
s087,autumn,q11,B
s087,autumn,q12,D
s087,autumn,q13,A
s087,autumn,q14,C
s087,autumn,q15,D
s087,autumn,q16,D
s087,autumn,q17,C
s087,autumn,q18,C
s087,autumn,q19,B
s087,autumn,q20,B
s087,autumn,q21,C
s087,autumn,q22,A
s087,autumn,q23,C
s087,autumn,q24,D
s088,autumn,q09,A
s088,autumn,q10,A
s088,autumn,q11,B
s088,autumn,q12,D
s088,autumn,q13,A
s088,autumn,q14,A
s088,autumn,q15,A
s088,autumn,q16,A
s088,autumn,q17,C
s088,autumn,q18,B
s088,autumn,q19,A
s088,autumn,q20,A
s088,autumn,q21,C
s088,autumn,q22,D
s088,autumn,q23,B
s088,autumn,q24,A
s089,autumn,q09,A
s089,autumn,q10,A
s089,autumn,q11,B
s089,autumn,q12,C
s089,autumn,q13,B
s089,autumn,q14,B
s089,autumn,q15,A
s089,autumn,q16,D
s089,autumn,q17,B
s089,autumn,q18,A
s089,autumn,q19,A
s089,autumn,q20,C
s089,autumn,q21,B
s089,autumn,q22,B
s089,autumn,q23,D
s089,autumn,q24,C
s090,autumn,q09,A
s090,autumn,q10,A
s090,autumn,q11,B
s090,autumn,q12,D
s090,autumn,q13,D
s090,autumn,q14,A
s090,autumn,q15,A
s090,autumn,q16,D
s090,autumn,q17,C
s090,autumn,q18,C
s090,autumn,q19,C
s090,autumn,q20,B
s090,autumn,q21,C
s090,autumn,q22,C
s090,autumn,q23,B
s090,autumn,q24,D
s091,autumn,q09,A
s091,autumn,q10,A
s091,autumn,q11,A
s091,autumn,q12,D
s091,autumn,q13,D
s091,autumn,q14,C
s091,autumn,q15,D
s091,autumn,q16,D
s091,autumn,q17,C
s091,autumn,q18,C
s091,autumn,q19,D
s091,autumn,q20,C
s091,autumn,q21,B
s091,autumn,q22,A
s091,autumn,q23,D
s091,autumn,q24,C
s092,autumn,q09,A
s092,autumn,q10,A
s092,autumn,q11,D
s092,autumn,q12,D
s092,autumn,q13,A
s092,autumn,q14,B
s092,autumn,q15,C
s092,autumn,q16,B
s092,autumn,q17,C
s092,autumn,q18,B
s092,autumn,q19,B
s092,autumn,q20,A
s092,autumn,q21,B
s092,autumn,q22,C
s092,autumn,q23,C
s092,autumn,q24,C
s093,autumn,q09,A
s093,autumn,q10,A
s093,autumn,q11,B
s093,autumn,q12,D
s093,autumn,q13,D
s093,autumn,q14,B
s093,autumn,q15,B
s093,autumn,q16,D
s093,autumn,q17,B
s093,autumn,q18,D
s093,autumn,q19,D
s093,autumn,q20,B
s093,autumn,q21,A
s093,autumn,q22,A
s093,autumn,q23,A
s093,autumn,q24,A
s094,autumn,q09,A
s094,autumn,q10,A
s094,autumn,q11,A
s094,autumn,q12,D
s094,autumn,q13,C
s094,autumn,q14,C
s094,autumn,q15,D
s094,autumn,q16,D
s094,autumn,q17,C
s094,autumn,q18,C
s094,autumn,q19,A
s094,autumn,q20,B
s094,autumn,q21,B
s094,autumn,q22,A
s094,autumn,q23,B
s094,autumn,q24,C
s095,autumn,q09,A
s095,autumn,q10,D
s095,autumn,q11,B
s095,autumn,q12,A
s095,autumn,q13,D
s095,autumn,q14,C
s095,autumn,q15,D
s095,autumn,q16,A
s095,autumn,q17,B
s095,autumn,q18,D
s095,autumn,q19,D
s095,autumn,q20,B
s095,autumn,q21,A
s095,autumn,q22,C
s095,autumn,q23,B
s095,autumn,q24,C
s096,autumn,q09,C
s096,autumn,q10,D
s096,autumn,q11,B
s096,autumn,q12,D
s096,autumn,q13,B
s096,autumn,q14,C
s096,autumn,q15,D
s096,autumn,q16,B
s096,autumn,q17,C
s096,autumn,q18,C
s096,autumn,q19,A
s096,autumn,q20,A
s096,autumn,q21,B
s096,autumn,q22,C
s096,autumn,q23,B
s096,autumn,q24,A
s097,autumn,q09,A
s097,autumn,q10,A
s097,autumn,q11,B
s097,autumn,q12,D
s097,autumn,q13,D
s097,autumn,q14,C
s097,autumn,q15,D
s097,autumn,q16,D
s097,autumn,q17,C
s097,autumn,q18,C
s097,autumn,q19,B
s097,autumn,q20,B
s097,autumn,q21,A
s097,autumn,q22,A
s097,autumn,q23,D
s097,autumn,q24,A
s098,autumn,q09,A
s098,autumn,q10,A
s098,autumn,q11,B
s098,autumn,q12,D
s098,autumn,q13,D
s098,autumn,q14,C
s098,autumn,q15,D
s098,autumn,q16,D
s098,autumn,q17,C
s098,autumn,q18,C
s098,autumn,q19,B
s098,autumn,q20,D
s098,autumn,q21,A
s098,autumn,q22,B
s098,autumn,q23,B
s098,autumn,q24,C
s099,autumn,q09,B
s099,autumn,q10,A
s099,autumn,q11,B
s099,autumn,q12,D
s099,autumn,q13,D
s099,autumn,q14,C
s099,autumn,q15,D
s099,autumn,q16,D
s099,autumn,q17,A
s099,autumn,q18,C
s099,autumn,q19,B
s099,autumn,q20,B
s099,autumn,q21,A
s099,autumn,q22,A
s099,autumn,q23,A
s099,autumn,q24,C
s100,autumn,q09,A
s100,autumn,q10,A
s100,autumn,q11,B
s100,autumn,q12,D
s100,autumn,q13,D
s100,autumn,q14,C
s100,autumn,q15,D
s100,autumn,q16,D
s100,autumn,q17,D
s100,autumn,q18,B
s100,autumn,q19,B
s100,autumn,q20,B
s100,autumn,q21,D
s100,autumn,q22,A
s100,autumn,q23,C
s100,autumn,q24,A
s101,autumn,q09,A
s101,autumn,q10,A
s101,autumn,q11,D
s101,autumn,q12,D
s101,autumn,q13,D
s101,autumn,q14,C
s101,autumn,q15,D
s101,autumn,q16,D
s101,autumn,q17,C
s101,autumn,q18,C
s101,autumn,q19,B
s101,autumn,q20,A
s101,autumn,q21,B
s101,autumn,q22,D
s101,autumn,q23,B
s101,autumn,q24,C
s102,autumn,q09,D
s102,autumn,q10,C
s102,autumn,q11,D
s102,autumn,q12,C
s102,autumn,q13,C
s102,autumn,q14,B
s102,autumn,q15,B
s102,autumn,q16,B
s102,autumn,q17,B
s102,autumn,q18,D
s102,autumn,q19,C
s102,autumn,q20,D
s102,autumn,q21,C
s102,autumn,q22,C
s102,autumn,q23,A
s102,autumn,q24,D
s103,autumn,q09,A
s103,autumn,q10,A
s103,autumn,q11,B
s103,autumn,q12,D
s103,autumn,q13,D
s103,autumn,q14,D
s103,autumn,q15,B
s103,autumn,q16,D
s103,autumn,q17,C
s103,autumn,q18,B
s103,autumn,q19,D
s103,autumn,q20,B
s103,autumn,q21,B
s103,autumn,q22,D
s103,autumn,q23,D
s103,autumn,q24,A
s104,autumn,q09,A
s104,autumn,q10,A
s104,autumn,q11,B
s104,autumn,q12,D
s104,autumn,q13,D
s104,autumn,q14,B
s104,autumn,q15,D
s104,autumn,q16,D
s104,autumn,q17,C
s104,autumn,q18,C
s104,autumn,q19,B
s104,autumn,q20,B
s104,autumn,q21,B
s104,autumn,q22,A
s104,autumn,q23,C
s104,autumn,q24,D
s105,autumn,q09,C
s105,autumn,q10,D
s105,autumn,q11,B
s105,autumn,q12,C
s105,autumn,q13,B
s105,autumn,q14,C
s105,autumn,q15,C
s105,autumn,q16,D
s105,autumn,q17,D
s105,autumn,q18,A
s105,autumn,q19,A
s105,autumn,q20,C
s105,autumn,q21,D
s105,autumn,q22,A
s105,autumn,q23,A
s105,autumn,q24,C
s106,autumn,q09,A
s106,autumn,q10,A
s106,autumn,q11,B
s106,autumn,q12,D
s106,autumn,q13,D
s106,autumn,q14,C
s106,autumn,q15,D
s106,autumn,q16,D
s106,autumn,q17,C
s106,autumn,q18,C
s106,autumn,q19,B
s106,autumn,q20,B
s106,autumn,q21,A
s106,autumn,q22,A
s106,autumn,q23,C
s106,autumn,q24,D
s107,autumn,q09,A
s107,autumn,q10,A
s107,autumn,q11,B
s107,autumn,q12,D
s107,autumn,q13,D
s107,autumn,q14,C
s107,autumn,q15,D
s107,autumn,q16,D
s107,autumn,q17,C
s107,autumn,q18,C
s107,autumn,q19,D
s107,autumn,q20,B
s107,autumn,q21,B
s107,autumn,q22,B
s107,autumn,q23,C
s107,autumn,q24,C
s108,autumn,q09,B
s108,autumn,q10,A
s108,autumn,q11,A
s108,autumn,q12,D
s108,autumn,q13,D
s108,autumn,q14,A
s108,autumn,q15,B
s108,autumn,q16,C
s108,autumn,q17,B
s108,autumn,q18,A
s108,autumn,q19,C
s108,autumn,q20,D
s108,autumn,q21,B
s108,autumn,q22,D
s108,autumn,q23,A
s108,autumn,q24,A
s109,autumn,q09,C
s109,autumn,q10,A
s109,autumn,q11,B
s109,autumn,q12,D
s109,autumn,q13,B
s109,autumn,q14,C
s109,autumn,q15,D
s109,autumn,q16,D
s109,autumn,q17,B
s109,autumn,q18,B
s109,autumn,q19,B
s109,autumn,q20,B
s109,autumn,q21,B
s109,autumn,q22,A
s109,autumn,q23,B
s109,autumn,q24,A
s110,autumn,q09,A
s110,autumn,q10,A
s110,autumn,q11,B
s110,autumn,q12,D
s110,autumn,q13,D
s110,autumn,q14,C
s110,autumn,q15,A
s110,autumn,q16,D
s110,autumn,q17,C
s110,autumn,q18,C
s110,autumn,q19,B
s110,autumn,q20,A
s110,autumn,q21,B
s110,autumn,q22,A
s110,autumn,q23,C
s110,autumn,q24,C
s111,autumn,q09,A
s111,autumn,q10,A
s111,autumn,q11,B
s111,autumn,q12,D
s111,autumn,q13,D
s111,autumn,q14,C
s111,autumn,q15,D
s111,autumn,q16,D
s111,autumn,q17,C
s111,autumn,q18,C
s111,autumn,q19,B
s111,autumn,q20,B
s111,autumn,q21,C
s111,autumn,q22,A
s111,autumn,q23,C
s111,autumn,q24,D
s112,autumn,q09,A
s112,autumn,q10,A
s112,autumn,q11,B
s112,autumn,q12,D
s112,autumn,q13,D
s112,autumn,q14,C
s112,autumn,q15,A
s112,autumn,q16,D
s112,autumn,q17,C
s112,autumn,q18,C
s112,autumn,q19,B
s112,autumn,q20,B
s112,autumn,q21,B
s112,autumn,q22,A
s112,autumn,q23,C
s112,autumn,q24,B
s113,autumn,q09,A
s113,autumn,q10,D
s113,autumn,q11,A
s113,autumn,q12,A
s113,autumn,q13,D
s113,autumn,q14,D
s113,autumn,q15,B
s113,autumn,q16,D
s113,autumn,q17,B
s113,autumn,q18,B
s113,autumn,q19,D
s113,autumn,q20,B
s113,autumn,q21,B
s113,autumn,q22,D
s113,autumn,q23,D
s113,autumn,q24,B
s114,autumn,q09,A
s114,autumn,q10,A
s114,autumn,q11,B
s114,autumn,q12,D
s114,autumn,q13,D
s114,autumn,q14,C
s114,autumn,q15,D
s114,autumn,q16,D
s114,autumn,q17,C
s114,autumn,q18,C
s114,autumn,q19,B
s114,autumn,q20,B
s114,autumn,q21,B
s114,autumn,q22,A
s114,autumn,q23,C
s114,autumn,q24,D
s115,autumn,q09,A
s115,autumn,q10,A
s115,autumn,q11,B
s115,autumn,q12,D
s115,autumn,q13,D
s115,autumn,q14,C
s115,autumn,q15,D
s115,autumn,q16,D
s115,autumn,q17,C
s115,autumn,q18,C
s115,autumn,q19,B
s115,autumn,q20,B
s115,autumn,q21,B
s115,autumn,q22,A
s115,autumn,q23,C
s115,autumn,q24,D
s116,autumn,q09,C
s116,autumn,q10,A
s116,autumn,q11,B
s116,autumn,q12,B
s116,autumn,q13,C
s116,autumn,q14,C
s116,autumn,q15,C
s116,autumn,q16,D
s116,autumn,q17,C
s116,autumn,q18,A
s116,autumn,q19,B
s116,autumn,q20,A
s116,autumn,q21,B
s116,autumn,q22,A
s116,autumn,q23,D
s116,autumn,q24,D
s117,autumn,q09,D
s117,autumn,q10,B
s117,autumn,q11,C
s117,autumn,q12,A
s117,autumn,q13,A
s117,autumn,q14,D
s117,autumn,q15,B
s117,autumn,q16,A
s117,autumn,q17,C
s117,autumn,q18,A
s117,autumn,q19,C
s117,autumn,q20,A
s117,autumn,q21,A
s117,autumn,q22,B
s117,autumn,q23,A
s117,autumn,q24,A
s118,autumn,q09,B
s118,autumn,q10,A
s118,autumn,q11,B
s118,autumn,q12,A
s118,autumn,q13,D
s118,autumn,q14,C
s118,autumn,q15,D
s118,autumn,q16,D
s118,autumn,q17,C
s118,autumn,q18,A
s118,autumn,q19,B
s118,autumn,q20,A
s118,autumn,q21,B
s118,autumn,q22,D
s118,autumn,q23,A
s118,autumn,q24,A
s119,autumn,q09,A
s119,autumn,q10,A
s119,autumn,q11,B
s119,autumn,q12,D
s119,autumn,q13,D
s119,autumn,q14,C
s119,autumn,q15,D
s119,autumn,q16,D
s119,autumn,q17,C
s119,autumn,q18,C
s119,autumn,q19,B
s119,autumn,q20,B
s119,autumn,q21,D
s119,autumn,q22,A
s119,autumn,q23,C
s119,autumn,q24,D
s120,autumn,q09,A
s120,autumn,q10,A
s120,autumn,q11,B
s120,autumn,q12,D
s120,autumn,q13,D
s120,autumn,q14,C
s120,autumn,q15,D
s120,autumn,q16,C
s120,autumn,q17,D
s120,autumn,q18,C
s120,autumn,q19,C
s120,autumn,q20,C
s120,autumn,q21,B
s120,autumn,q22,C
s120,autumn,q23,C
s120,autumn,q24,C
s121,autumn,q09,A
s121,autumn,q10,A
s121,autumn,q11,B
s121,autumn,q12,D
s121,autumn,q13,D
s121,autumn,q14,B
s121,autumn,q15,D
s121,autumn,q16,B
s121,autumn,q17,C
s121,autumn,q18,C
s121,autumn,q19,D
s121,autumn,q20,B
s121,autumn,q21,B
s121,autumn,q22,A
s121,autumn,q23,C
s121,autumn,q24,D
s122,autumn,q09,B
s122,autumn,q10,C
s122,autumn,q11,B
s122,autumn,q12,D
s122,autumn,q13,D
s122,autumn,q14,C
s122,autumn,q15,C
s122,autumn,q16,B
s122,autumn,q17,C
s122,autumn,q18,C
s122,autumn,q19,C
s122,autumn,q20,B
s122,autumn,q21,B
s122,autumn,q22,B
s122,autumn,q23,A
s122,autumn,q24,A
s123,autumn,q09,A
s123,autumn,q10,A
s123,autumn,q11,B
s123,autumn,q12,D
s123,autumn,q13,C
s123,autumn,q14,A
s123,autumn,q15,C
s123,autumn,q16,A
s123,autumn,q17,B
s123,autumn,q18,B
s123,autumn,q19,C
s123,autumn,q20,C
s123,autumn,q21,A
s123,autumn,q22,C
s123,autumn,q23,D
s123,autumn,q24,D
s124,autumn,q09,A
s124,autumn,q10,A
s124,autumn,q11,B
s124,autumn,q12,D
s124,autumn,q13,D
s124,autumn,q14,C
s124,autumn,q15,D
s124,autumn,q16,D
s124,autumn,q17,C
s124,autumn,q18,C
s124,autumn,q19,B
s124,autumn,q20,B
s124,autumn,q21,B
s124,autumn,q22,D
s124,autumn,q23,A
s124,autumn,q24,B
s125,autumn,q09,A
s125,autumn,q10,A
s125,autumn,q11,B
s125,autumn,q12,D
s125,autumn,q13,D
s125,autumn,q14,D
s125,autumn,q15,D
s125,autumn,q16,A
s125,autumn,q17,D
s125,autumn,q18,C
s125,autumn,q19,D
s125,autumn,q20,D
s125,autumn,q21,A
s125,autumn,q22,D
s125,autumn,q23,B
s125,autumn,q24,B
s126,autumn,q09,A
s126,autumn,q10,B
s126,autumn,q11,B
s126,autumn,q12,A
s126,autumn,q13,D
s126,autumn,q14,B
s126,autumn,q15,D
s126,autumn,q16,D
s126,autumn,q17,C
s126,autumn,q18,A
s126,autumn,q19,A
s126,autumn,q20,C
s126,autumn,q21,A
s126,autumn,q22,B
s126,autumn,q23,D
s126,autumn,q24,A
s127,autumn,q09,D
s127,autumn,q10,C
s127,autumn,q11,B
s127,autumn,q12,D
s127,autumn,q13,B
s127,autumn,q14,A
s127,autumn,q15,B
s127,autumn,q16,D
s127,autumn,q17,D
s127,autumn,q18,D
s127,autumn,q19,C
s127,autumn,q20,C
s127,autumn,q21,B
s127,autumn,q22,C
s127,autumn,q23,A
s127,autumn,q24,A
s128,autumn,q09,A
s128,autumn,q10,A
s128,autumn,q11,B
s128,autumn,q12,D
s128,autumn,q13,D
s128,autumn,q14,C
s128,autumn,q15,D
s128,autumn,q16,D
s128,autumn,q17,C
s128,autumn,q18,C
s128,autumn,q19,B
s128,autumn,q20,A
s128,autumn,q21,B
s128,autumn,q22,C
s128,autumn,q23,C
s128,autumn,q24,A
s129,autumn,q09,A
s129,autumn,q10,A
s129,autumn,q11,B
s129,autumn,q12,C
s129,autumn,q13,D
s129,autumn,q14,C
s129,autumn,q15,D
s129,autumn,q16,D
s129,autumn,q17,C
s129,autumn,q18,C
s129,autumn,q19,B
s129,autumn,q20,D
s129,autumn,q21,A
s129,autumn,q22,A
s129,autumn,q23,C
s129,autumn,q24,D
s130,autumn,q09,A
s130,autumn,q10,A
s130,autumn,q11,B
s130,autumn,q12,D
s130,autumn,q13,D
s130,autumn,q14,C
s130,autumn,q15,D
s130,autumn,q16,D
s130,autumn,q17,A
s130,autumn,q18,C
s130,autumn,q19,B
s130,autumn,q20,B
s130,autumn,q21,B
s130,autumn,q22,A
s130,autumn,q23,B
s130,autumn,q24,C
s131,autumn,q09,A
s131,autumn,q10,B
s131,autumn,q11,C
s131,autumn,q12,C
s131,autumn,q13,D
s131,autumn,q14,A
s131,autumn,q15,A
s131,autumn,q16,B
s131,autumn,q17,B
s131,autumn,q18,D
s131,autumn,q19,A
s131,autumn,q20,D
s131,autumn,q21,C
s131,autumn,q22,A
s131,autumn,q23,B
s131,autumn,q24,B
s132,autumn,q09,A
s132,autumn,q10,B
s132,autumn,q11,A
s132,autumn,q12,D
s132,autumn,q13,D
s132,autumn,q14,B
s132,autumn,q15,D
s132,autumn,q16,D
s132,autumn,q17,A
s132,autumn,q18,A
s132,autumn,q19,B
s132,autumn,q20,B
s132,autumn,q21,D
s132,autumn,q22,C
s132,autumn,q23,C
s132,autumn,q24,D
s133,autumn,q09,A
s133,autumn,q10,A
s133,autumn,q11,B
s133,autumn,q12,C
s133,autumn,q13,D
s133,autumn,q14,C
s133,autumn,q15,D
s133,autumn,q16,D
s133,autumn,q17,C
s133,autumn,q18,C
s133,autumn,q19,B
s133,autumn,q20,B
s133,autumn,q21,B
s133,autumn,q22,A
s133,autumn,q23,C
s133,autumn,q24,D
s134,autumn,q09,A
s134,autumn,q10,A
s134,autumn,q11,B
s134,autumn,q12,C
s134,autumn,q13,D
s134,autumn,q14,C
s134,autumn,q15,D
s134,autumn,q16,D
s134,autumn,q17,C
s134,autumn,q18,C
s134,autumn,q19,D
s134,autumn,q20,A
s134,autumn,q21,B
s134,autumn,q22,D
s134,autumn,q23,D
s134,autumn,q24,A
s135,autumn,q09,A
s135,autumn,q10,A
s135,autumn,q11,B
s135,autumn,q12,D
s135,autumn,q13,D
s135,autumn,q14,C
s135,autumn,q15,D
s135,autumn,q16,D
s135,autumn,q17,C
s135,autumn,q18,C
s135,autumn,q19,B
s135,autumn,q20,C
s135,autumn,q21,A
s135,autumn,q22,A
s135,autumn,q23,C
s135,autumn,q24,B
s136,autumn,q09,A
s136,autumn,q10,A
s136,autumn,q11,B
s136,autumn,q12,D
s136,autumn,q13,D
s136,autumn,q14,C
s136,autumn,q15,D
s136,autumn,q16,D
s136,autumn,q17,C
s136,autumn,q18,C
s136,autumn,q19,B
s136,autumn,q20,B
s136,autumn,q21,D
s136,autumn,q22,A
s136,autumn,q23,D
s136,autumn,q24,D
s137,autumn,q09,A
s137,autumn,q10,A
s137,autumn,q11,C
s137,autumn,q12,D
s137,autumn,q13,D
s137,autumn,q14,C
s137,autumn,q15,D
s137,autumn,q16,D
s137,autumn,q17,C
s137,autumn,q18,C
s137,autumn,q19,B
s137,autumn,q20,A
s137,autumn,q21,C
s137,autumn,q22,A
s137,autumn,q23,B
s137,autumn,q24,A
s138,autumn,q09,D
s138,autumn,q10,A
s138,autumn,q11,B
s138,autumn,q12,D
s138,autumn,q13,A
s138,autumn,q14,C
s138,autumn,q15,C
s138,autumn,q16,D
s138,autumn,q17,C
s138,autumn,q18,A
s138,autumn,q19,C
s138,autumn,q20,A
s138,autumn,q21,B
s138,autumn,q22,B
s138,autumn,q23,B
s138,autumn,q24,B
s139,autumn,q09,B
s139,autumn,q10,B
s139,autumn,q11,B
s139,autumn,q12,B
s139,autumn,q13,B
s139,autumn,q14,C
s139,autumn,q15,B
s139,autumn,q16,B
s139,autumn,q17,D
s139,autumn,q18,A
s139,autumn,q19,C
s139,autumn,q20,A
s139,autumn,q21,B
s139,autumn,q22,C
s139,autumn,q23,B
s139,autumn,q24,B
s140,autumn,q09,A
s140,autumn,q10,A
s140,autumn,q11,B
s140,autumn,q12,B
s140,autumn,q13,A
s140,autumn,q14,C
s140,autumn,q15,D
s140,autumn,q16,D
s140,autumn,q17,C
s140,autumn,q18,A
s140,autumn,q19,B
s140,autumn,q20,C
s140,autumn,q21,B
s140,autumn,q22,A
s140,autumn,q23,D
s140,autumn,q24,D
s141,autumn,q09,A
s141,autumn,q10,A
s141,autumn,q11,C
s141,autumn,q12,D
s141,autumn,q13,D
s141,autumn,q14,C
s141,autumn,q15,A
s141,autumn,q16,A
s141,autumn,q17,C
s141,autumn,q18,C
s141,autumn,q19,C
s141,autumn,q20,A
s141,autumn,q21,B
s141,autumn,q22,D
s141,autumn,q23,B
s141,autumn,q24,A
s142,autumn,q09,B
s142,autumn,q10,D
s142,autumn,q11,B
s142,autumn,q12,D
s142,autumn,q13,C
s142,autumn,q14,A
s142,autumn,q15,A
s142,autumn,q16,B
s142,autumn,q17,A
s142,autumn,q18,B
s142,autumn,q19,D
s142,autumn,q20,A
s142,autumn,q21,B
s142,autumn,q22,D
s142,autumn,q23,D
s142,autumn,q24,C
s143,autumn,q09,C
s143,autumn,q10,B
s143,autumn,q11,C
s143,autumn,q12,A
s143,autumn,q13,D
s143,autumn,q14,C
s143,autumn,q15,D
s143,autumn,q16,B
s143,autumn,q17,B
s143,autumn,q18,B
s143,autumn,q19,D
s143,autumn,q20,C
s143,autumn,q21,D
s143,autumn,q22,D
s143,autumn,q23,B
s143,autumn,q24,C
s144,autumn,q09,A
s144,autumn,q10,C
s144,autumn,q11,B
s144,autumn,q12,D
s144,autumn,q13,D
s144,autumn,q14,C
s144,autumn,q15,D
s144,autumn,q16,D
s144,autumn,q17,C
s144,autumn,q18,D
s144,autumn,q19,B
s144,autumn,q20,B
s144,autumn,q21,B
s144,autumn,q22,A
s144,autumn,q23,C
s144,autumn,q24,A
s145,autumn,q09,A
s145,autumn,q10,A
s145,autumn,q11,B
s145,autumn,q12,D
s145,autumn,q13,D
s145,autumn,q14,A
s145,autumn,q15,D
s145,autumn,q16,D
s145,autumn,q17,C
s145,autumn,q18,C
s145,autumn,q19,B
s145,autumn,q20,B
s145,autumn,q21,D
s145,autumn,q22,C
s145,autumn,q23,B
s145,autumn,q24,B
s146,autumn,q09,A
s146,autumn,q10,A
s146,autumn,q11,B
s146,autumn,q12,D
s146,autumn,q13,D
s146,autumn,q14,C
s146,autumn,q15,B
s146,autumn,q16,D
s146,autumn,q17,D
s146,autumn,q18,C
s146,autumn,q19,D
s146,autumn,q20,B
s146,autumn,q21,B
s146,autumn,q22,D
s146,autumn,q23,A
s146,autumn,q24,B
s147,autumn,q09,C
s147,autumn,q10,A
s147,autumn,q11,D
s147,autumn,q12,A
s147,autumn,q13,D
s147,autumn,q14,C
s147,autumn,q15,B
s147,autumn,q16,D
s147,autumn,q17,C
s147,autumn,q18,C
s147,autumn,q19,B
s147,autumn,q20,B
s147,autumn,q21,D
s147,autumn,q22,A
s147,autumn,q23,B
s147,autumn,q24,B
s148,autumn,q09,A
s148,autumn,q10,A
s148,autumn,q11,B
s148,autumn,q12,D
s148,autumn,q13,D
s148,autumn,q14,C
s148,autumn,q15,D
s148,autumn,q16,D
s148,autumn,q17,C
s148,autumn,q18,C
s148,autumn,q19,B
s148,autumn,q20,B
s148,autumn,q21,B
s148,autumn,q22,A
s148,autumn,q23,C
s148,autumn,q24,A
s149,autumn,q09,A
s149,autumn,q10,C
s149,autumn,q11,B
s149,autumn,q12,A
s149,autumn,q13,B
s149,autumn,q14,A
s149,autumn,q15,D
s149,autumn,q16,B
s149,autumn,q17,B
s149,autumn,q18,D
s149,autumn,q19,C
s149,autumn,q20,B
s149,autumn,q21,C
s149,autumn,q22,D
s149,autumn,q23,B
s149,autumn,q24,C
s150,autumn,q09,A
s150,autumn,q10,A
s150,autumn,q11,D
s150,autumn,q12,D
s150,autumn,q13,D
s150,autumn,q14,C
s150,autumn,q15,A
s150,autumn,q16,B
s150,autumn,q17,C
s150,autumn,q18,D
s150,autumn,q19,A
s150,autumn,q20,B
s150,autumn,q21,C
s150,autumn,q22,C
s150,autumn,q23,B
s150,autumn,q24,D
s151,autumn,q09,A
s151,autumn,q10,A
s151,autumn,q11,B
s151,autumn,q12,D
s151,autumn,q13,D
s151,autumn,q14,C
s151,autumn,q15,B
s151,autumn,q16,D
s151,autumn,q17,C
s151,autumn,q18,C
s151,autumn,q19,B
s151,autumn,q20,B
s151,autumn,q21,B
s151,autumn,q22,B
s151,autumn,q23,C
s151,autumn,q24,A
s152,autumn,q09,A
s152,autumn,q10,A
s152,autumn,q11,B
s152,autumn,q12,D
s152,autumn,q13,D
s152,autumn,q14,C
s152,autumn,q15,D
s152,autumn,q16,D
s152,autumn,q17,C
s152,autumn,q18,A
s152,autumn,q19,A
s152,autumn,q20,B
s152,autumn,q21,B
s152,autumn,q22,B
s152,autumn,q23,B
s152,autumn,q24,A
s153,autumn,q09,D
s153,autumn,q10,A
s153,autumn,q11,D
s153,autumn,q12,D
s153,autumn,q13,D
s153,autumn,q14,B
s153,autumn,q15,B
s153,autumn,q16,D
s153,autumn,q17,C
s153,autumn,q18,C
s153,autumn,q19,C
s153,autumn,q20,D
s153,autumn,q21,C
s153,autumn,q22,C
s153,autumn,q23,D
s153,autumn,q24,A
s154,autumn,q09,A
s154,autumn,q10,A
s154,autumn,q11,B
s154,autumn,q12,B
s154,autumn,q13,D
s154,autumn,q14,C
s154,autumn,q15,D
s154,autumn,q16,D
s154,autumn,q17,C
s154,autumn,q18,D
s154,autumn,q19,B
s154,autumn,q20,C
s154,autumn,q21,B
s154,autumn,q22,A
s154,autumn,q23,C
s154,autumn,q24,A
s155,autumn,q09,A
s155,autumn,q10,A
s155,autumn,q11,B
s155,autumn,q12,D
s155,autumn,q13,D
s155,autumn,q14,C
s155,autumn,q15,D
s155,autumn,q16,D
s155,autumn,q17,C
s155,autumn,q18,C
s155,autumn,q19,B
s155,autumn,q20,B
s155,autumn,q21,B
s155,autumn,q22,B
s155,autumn,q23,C
s155,autumn,q24,D
s156,autumn,q09,A
s156,autumn,q10,A
s156,autumn,q11,B
s156,autumn,q12,D
s156,autumn,q13,D
s156,autumn,q14,C
s156,autumn,q15,D
s156,autumn,q16,D
s156,autumn,q17,D
s156,autumn,q18,C
s156,autumn,q19,B
s156,autumn,q20,B
s156,autumn,q21,D
s156,autumn,q22,D
s156,autumn,q23,C
s156,autumn,q24,D
s157,autumn,q09,A
s157,autumn,q10,A
s157,autumn,q11,B
s157,autumn,q12,B
s157,autumn,q13,B
s157,autumn,q14,C
s157,autumn,q15,D
s157,autumn,q16,D
s157,autumn,q17,C
s157,autumn,q18,C
s157,autumn,q19,B
s157,autumn,q20,C
s157,autumn,q21,B
s157,autumn,q22,A
s157,autumn,q23,C
s157,autumn,q24,D
s158,autumn,q09,A
s158,autumn,q10,A
s158,autumn,q11,D
s158,autumn,q12,D
s158,autumn,q13,D
s158,autumn,q14,C
s158,autumn,q15,B
s158,autumn,q16,A
s158,autumn,q17,C
s158,autumn,q18,C
s158,autumn,q19,B
s158,autumn,q20,A
s158,autumn,q21,B
s158,autumn,q22,B
s158,autumn,q23,B
s158,autumn,q24,D
s159,autumn,q09,B
s159,autumn,q10,B
s159,autumn,q11,B
s159,autumn,q12,B
s159,autumn,q13,C
s159,autumn,q14,A
s159,autumn,q15,B
s159,autumn,q16,C
s159,autumn,q17,A
s159,autumn,q18,A
s159,autumn,q19,D
s159,autumn,q20,A
s159,autumn,q21,B
s159,autumn,q22,B
s159,autumn,q23,D
s159,autumn,q24,C
s160,autumn,q09,B
s160,autumn,q10,D
s160,autumn,q11,C
s160,autumn,q12,D
s160,autumn,q13,B
s160,autumn,q14,C
s160,autumn,q15,B
s160,autumn,q16,B
s160,autumn,q17,A
s160,autumn,q18,B
s160,autumn,q19,D
s160,autumn,q20,C
s160,autumn,q21,B
s160,autumn,q22,B
s160,autumn,q23,B
s160,autumn,q24,B
