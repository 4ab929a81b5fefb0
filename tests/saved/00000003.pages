deleted2paged1