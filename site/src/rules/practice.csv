carton,glue,press,mold,shift
C-101,G-211,1,M1,Day
C-102,G-212,2,M2,Day
C-103,G-211,3,M3,Day
C-104,G-211,4,M5,Day
C-105,G-211,1,M1,Evening
C-106,G-212,2,M2,Evening
C-107,G-211,3,M4,Evening
C-108,G-211,4,M5,Evening
C-109,G-211,1,M1,Night
C-110,G-212,2,M3,Night
C-111,G-211,3,M3,Night
C-112,G-211,4,M5,Night
C-113,G-211,1,M2,Day
C-114,G-212,2,M3,Day
C-115,G-212,3,M4,Day
C-116,G-211,4,M5,Day
C-117,G-213,1,M1,Evening
C-118,G-212,2,M2,Evening
C-119,G-213,3,M4,Evening
C-120,G-213,4,M5,Evening
C-121,G-213,1,M1,Night
C-122,G-212,2,M4,Night
C-123,G-213,3,M3,Night
C-124,G-213,4,M5,Night
C-125,G-213,1,M1,Day
C-126,G-213,2,M2,Day
C-127,G-213,3,M1,Day
C-128,G-213,4,M5,Day
C-129,G-213,1,M1,Evening
C-130,G-212,2,M3,Evening
C-131,G-213,3,M4,Evening
C-132,G-214,4,M5,Evening
C-133,G-214,1,M2,Night
C-134,G-212,2,M2,Night
C-135,G-214,3,M3,Night
C-136,G-214,4,M5,Night
C-137,G-214,1,M1,Day
C-138,G-212,2,M4,Day
C-139,G-214,3,M3,Day
C-140,G-214,4,M5,Day
C-141,G-212,1,M1,Evening
C-142,G-214,2,M3,Evening
C-143,G-214,3,M4,Evening
C-144,G-214,4,M5,Evening
C-145,G-214,1,M1,Night
C-146,G-212,2,M2,Night
C-147,G-214,3,M4,Night
C-148,G-214,4,M5,Night
