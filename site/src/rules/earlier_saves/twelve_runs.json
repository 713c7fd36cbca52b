{"seed":1,"tapes":["ssssssssssssssssssssssssssssssssssssssssssssssssssssssrssssssssssssssssssssssssssssssssssssssssssssSSSSSSSSSSSSSSSSSSRSSSSSSSSSSSSSSSSSSSSSSSSSSSSSSSSSSSSSSSSSSSRSSsssssssssssssssrsssssssssssrrrrrrrrrrrrrRSSRSsSSSSSSSSSSSSSSSSSSSSSSSSSSSSSSSSSSSSSSSSSSSSSSSsssssssssssssssssssssssssssssssssssssSSSRSSSSSSSSSSSSSSSSSSSSSSSSSSSSSSSSSSSSssssssssssssssssssssssSSsssssssssssssssssssssssssssssssssSSSSSSSSSSSSSSSSSSSSSSSSSSSSSSSSsssssssssssssssssssssssssssSSSSSSSSSSSSSSSSSSSSSSSSSSSSSSSSSSSsssssrssssssssssssssrsslllllllllllLLLLLLLLLLLLLLLLLLLLLLLLLLLLLLLLLLLLLLSSSSSSSSSSSSSSSSSSSSSSSSSSSSSsssssssssssssssssssssssssslssSSSSSSSSSSSSSSSSSSSSSSSSSSSSSsssssssssssssssssssssssssssssssssSSSSSSSSSSSSSSSSSSSSSSSSSSSSSSSSSSSSSSSSsslssssssssssssssssssssssssSSSSSSSSSSSSSSSSSSSSSSSSSSSSSSssssssssslsssssssssssslsrrrrrrrrRRRRRRRRRRRRRRRRRRRRRRRRRRRRRRRRRRRRRRRRrrrsssssssssssssssrsssssssSSSSSSSSSSSSSSSSSSSSSSSSSSSSSssssssrsssssssssssssssssssssSSSSSSSSSSSSRSSSSSSSSSSSSRSSSSSRRRRRRRRRrrrrrrrrrrrrrrrrrrrrrrrrrrrrrrrrrsssSSSSSSRSSSSSSSSSSSSSSSSSSSSSSSSSSSSSSSSSSSSSSsssssssssssssssssssssssssssrSSSSSSSSSSSSSSSSSSSSSSSSRSSSSSSsssssssssssrsssssssrrrrrrrrrrrrrrrrrrRRRRRRRRRRRRRRRRRRRRRRRRSSSSSSRSSSSSSSSSSSSSSSSSSSSSSSsssssssssssssssssssssssssssssSSSSSSSSSSSSSSSSSSSSSSSSSRSSSSsssssssssssssssssssssssssssssssssssSSSssSSSSSSSSSSSSSSSSSSSSSSSSSSSSSSSSSSSSSSSSSSSssssssssssssssssssssssSSSSSSSSSSSSSSSSSSSSSSSSSsssssssssrssssssssssssssssrssSSSSSSSSSSSRSSSSSSSSLLLLLLLLLLLLLLLLLLLLLllllllllllllllllllllllllllllllllllllsssSSSSSSSSSSSSSSLSSSSSSSSSSSSSSSSSSSSSSSSSSSSSSSSSssssssssssssssssssssssssssssSSSSSSSSSSSSSSSSSSSSSSSSSSSSSSSSSSSSSSSSSssssssssssssssssssssssssssssssssssssSSSSSSSSSSSSSSSSSSSSSSSSSSSSsssssssssssssssssssssSSSSSSSSSSSSSSSSSSSLSSSSSSSsssssssssssssssssslsssssssssslssSSRRRRRRRRRRRRRRRRRRRRRRRRRRRRRRRRRRRRRRRRRRRrrrrrrrrrrssssssssssssrssssssssSSSSSSSSSSSSSSSSSSSSSSSSSSSSSSSSSssssssrssssssssssssssssssssssrsSSSSSSSSSSSSSSSSRSSS","ssssssssssssssssssssssssssssssssssssssssssssrssssssssssssssssssssssssssssssssssssssssssssssssssssssSSSSSSSSSSSSSSSRSSSSSSSSSSSSSSSSSSSSSSSSSSSSSSSSSSSSSSSSSSSSSRSSSsssssssssssssssrssssssssssrsrrrrrrrrrrrrrRSSsssSSSSSSSSSSSSSSSSSSSSSSSSSSSSSSSSSSSSSSSSSSSSSSsssssssssssssssssssssssssssrssssssssSSSSSSSSSSSSSSSSSSSSSSSSSSSSSSSSSSSSSSSsssssssssssssssssssssssssssssssssssssssssssssssssssssssSSSSSSSSSSSSSSSSSSSSSSSSSSSSSSsssssssssssssssssssssssssSSSSSSSSSSRSSSSSSSSSSSSSSSSSSSSSssssssssssssssrssssssslllllllllLLLLLLLLLLLLLLLLLLLLLLLLLLLLLLLLLLLLLLLLSSSSSSSSSSSSSSSSSSSSSSSSssssssssslsssssssssssssssssSSSSSSSSSSSSSSSSSSSSSSSSSSssssssssssssssssssssssssssssssssSSSSSSSSSSSSSSSSSSSSSSSSSSSSSSLSSsssssssssssssssssssssssssSSSSSSSSSSSSSSSSSSLSSSSSSSSSssssssssssssssslssssssrrrrrrRRRRRRRRRRRRRRRRRRRRRRRRRRRRRRRRRRRRRrrrrrrrrrssssssrssssssssssSSSSSSSSSSSSSSRSSSSSSSSSSSsssssssssssssssssssssssssrSSSSSSSSSSSSSSSSSSRSSSSSSSSRRRRRRRRrrrrrrrrrrrrrrrrrrrrrrrrrrrrrrrrrRSSSSSSSSSSSSSSSSRSSSSSSSSSSSSSSSSSSSSSSssssssssssssssssssssssssssSSSSSSSSSRSSSSSSSSSSSSSSSSSRssssssssssssssrsssrrrrrrrrrrrrrrrrRRRRRRRRRRRRRRRRRRRRRRRRRRSSSSSSSSSSSSSSSSSSSSSSSSrsssssssssssssssssssssssssSSSSSSSSSSSSSSSSSSSSSSSSSSSSssssssssssssssssssssssssssssssssSssssSSSSSsSSSSSSSSSSSSSSSSSSSSSSSSSSSSSSSSrssssssssssssssssssSSSSSSSSSSSSSSSSSSSSsssssssssssssssssssrssssssSSSSSSRSSSSSSSSSSSSLLLLLLLLLLLLLLLLLLLllllllllllllllllllllllllllllllllllllLLSSSSLSSSSSSSSSSSSSSSSSSSSSSSSSSSSSSSSSSSSSSSssssssssssssssssssssssSSSSSSSSSSSSSSSSSSSSSSSSSSSSSSSSSSSSSssssssssssssssssssssssssssssssssssssSSSSSSSSSSSSSSSSSSSSSSSSSsslssssssssssssssSSSSSSSSSSSSSSSSSSSSSsssssssssssssslsssssssssslsssSSSSRRRRRRRRRRRRRRRRRRRRRRRRRRRRRRRRRRRRRrrrrrrrrrrrrrrrrrrssssrssssssssSSSSSSSSSSSSSSSSRSSSSSSSSSSSSSssssssssssssssssssssssrssssssSSSSSSSSSRSSSSSSSS","sssssssssssssssssssssssssssssrsssssssssssssssssssssssssssssssssssssssssssssssssssssssssssssssssssssSSSSSSSSSSSRSSSSSSSSSSSSSSSSSSSSSSSSSSSSSSSSSSSSSSSSSSSSSSSSRSSSSssssssssssssssrssssssssssrssrrrrrrrrrrrrrrSSssssSSSRSSSSSSSSSSSSSSSSSSSSSSSSSSSSSSSSSSSSSSSSSSsssssssssssssssssssssssssssssssssssSSSSSSSSSSSSSSSSSSSSSSSSSSSSSSSSSSSSssssssssssssssssssssssSssssssssssssssssssssssssssssssSSSSSSSSSSSSSSSSSSSSSSSSSSSSssssssssssssssssssssssssSSSSSSSSSSSSSSSSSSSSSSSSSSSSSssssrsssssssssssssrssllllllllLLLLLLLLLLLLLLLLLLLLLLLLLLLLLLLLLLLLLLLLLSSSLSSSSSSSSSSSSSSSsssssssssssssssssssssssssSSSSSSSSSSSSSSSSSSSSSSSSSSssssssssssssssssssssssssssssssssSSSSSSSSSSSSSSSSSSLSSSSSSSSSSSsssssslssssssssssssssssSSSSSSSSSSSSSSSSSSSSSSSSssssssssslssssssssslssrrrrrRRRRRRRRRRRRRRRRRRRRRRRRRRRRRRRRRRrrrrrrrrrrrrrrrrsssssssssrsSSSSSSSSSSSSSSSSSSSSSSSSSSsrsssssssssssssssssssssssSSSSSSRSSSSSSSSSSSSRSSSSSRRRRRRRrrrrrrrrrrrrrrrrrrrrrrrrrrrrrrRRRSSSSSSSRSSSSSSSSSSSSSSSSSSSSSSSSSSSssssssssssssssssssssssrsSSSSSSSSSSSSSSSSSSSSRSSSSSSssssssrsssssssssrrrrrrrrrrrrrrrRRRRRRRRRRRRRRRRRRRRRRRRRRRSSSSRSSSSSSSSSSSSSSsssssssssssssssssssssssssSSSSSSSSSSSSSSSSSSSSRSSSSSSSssssssssssssssssssssssssssssssssssSSssSSSSSSSSSSSSSSSSSSSSSSSSSSSSSsssssssssssssssssSSSSSSSSSSSSSSSSSSSSsssssssssssssssssssssssSRSSSSSSSSSSRSSSSLLLLLLLLLLLLLLLLLllllllllllllllllllllllllllllllllllLLLLLLLSSSSSSSSSSSSSSSSSSSSSSSSSSSSSSSSSSSsslssssssssssssssssssssSSSSSSSSSSSSSSSSSSSSSSSSSSSSSSSSSSsssssssssssssssssssssssssssssssssssSSSSSSSSSSSSSSSSSSSSSssssssssssssssssSSSSSSSSSSSSSSSSSSsssssssssslsssssssssslssssssSLSSRRRRRRRRRRRRRRRRRRRRRRRRRRRRRRRRRRRrrrrrrrrrrrrrrrrrrrrrrsrssssSSSSSSRSSSSSSSSSSSSSSSSSSSSSSSsssssssssssssssssrsssssssssssSSSSRSSSSSSSSSSSR","sssssssssssssssssssssssssssssrsssssssssssssssssssssssssssssssssssssssssssssssssssssssssssssssssssssSSSSSSSSRSSSSSSSSSSSSSSSSSSSSSSSSSSSSSSSSSSSSSSSSSSSSSSSSSSRSSSSSsssssssssssssrssssssssssrssssrrrrrrrrrrrrrRSsssrSSSSSSSSSSSSSSSSSSSSSSSSSSSSSSSSSSSSSSSSSSSSSSsssssssssssssssssssssssssssssssssssSSSSSSSSSSSSSSSSSSSSSSSSSSSSSSSRSSSsssssssssssssssssssssssssssssssssssssssssssssssssssSSSSSSSSSSSSSSSSSSSSSSSSSSssssssssssssssssssssssssssSSSSSSSSSSSSSSSSSSSSSSSSSSSsssssssssssssssssssllllllllllLLLLLLLLLLLLLLLLLLLLLLLLLLLLLLLLLLLLLLSSSSSSSSSSLSSSSSSSSssssssssssssssssssssssssSSSSSSSSSSSSSSSSSSSSSSSSSssssssssssssssssssssssssssssssSSSSSSSSSSSSSSSSSSSSSSSSLSSSssssssssssssssssssssssSSSSSSSSSLSSSSSSSSSSSSSSsssssssssssslsssssssrrrrrRRRRRRRRRRRRRRRRRRRRRRRRRRRRRRRRrrrrrrrrrrrrrrrrrsssrsssssSSSSSSSSSRSSSSSSSSSSSSSSsssssssssssssssrssssssssSSSSSSSSSSSSSRSSSSSSSSRSRRRRRRrrrrrrrrrrrrrrrrrrrrrrrrrrrrrRRRRRSSSSSSSSSSSSSSSSSRSSSSSSSSSSSSsssssssssssssssssssssssSSSSSSRSSSSSSSSSSSSSSSSRSSssssssssssrssssrrrrrrrrrrrrrrrRRRRRRRRRRRRRRRRRRRRRRRRRRRSSSSSSSSSSSSSSSSssssssssssssrssssssssssSSSSSSSSSSSSSSSSSSSSSSSSSSSSssssssssssssssssssssssssssssssssSSssSSSSSSSSSSSSSSSSSSSSSSSSSSSssssssssssssssssSSSSSSSSSSSSSSSSSssssssssssssssrssssssssSSRSSSSSSSSSSRSSSLLLLLLLLLLLLLLLLlllllllllllllllllllllllllllllllLLLLLLLLLLLLSSSSLSSSSSSSSSSSSSSSSSSSSSSSSSSSSSssssssssssssssssssssSSSSSSSSSSSSSSSSSSSSSSSSSSSSSSSSLSSssssssssssssssssssssssssssssssssSSSSSSSSSSSSSSSSSSSSsssssssssssssssSSSSSSSSSSSSSSSSSSsssssssssssssssssssssssssslSSSRRRRRRRRRRRRRRRRRRRRRRRRRRRRRRRRRrrrrrrrrrrrrrrrrrrrrrrrrssSRSSSSSSSSSSSSSSSSSSSSSSSSSSSssrssssssssssssssssssrsssssssSSSSSSRSSSSSSSSSS","sssssssssssssssssssssssssssssrsssssssssssssssssssssssssssssssssssssssssssssssssssssssssssssssssssssSSSSSRSSSSSSSSSSSSSSSSSSSSSSSSSSSSSSSSSSSSSSSSSSSSSSSSSSSSRSSSSSSSssssssssssssrsssssssssrsssssrrrrrrrrrrrrrrSsrsssSSSSSSSSSSSSSSSSSSSSSSSSSSSSSSSSSSSSSSSSSSSSSSssssssssssssssssssssssssssssssssssSSSSSSSSSSSRSSSSSSSSSSSSSSSSSSSSSSssssssssssssssssssssssssssssssssssssssssssssssssssSSSSSSSSSSSSSSSSSSSSSSSSSsssssssssssssssssssssssssSSSSSSSSSSSSSSSSSSSSSSSSSSssssssssssssssssssslllllllllLLLLLLLLLLLLLLLLLLLLLLLLLLLLLLLLLLLLLLLSSSLSSSSSSSSSSSsssssssssssssssssssssssssSSSSSSSSSSSSSSSSSSSSSSSSSsssssssssssssssssssssssssssssSSSSSSSSSSSSSSSSSLSSSSSSSSSssssslsssssssssssssssSSSSSSSSSSSSSSSSSSSSSSsssssssslssssssssslsrrrrrRRRRRRRRRRRRRRRRRRRRRRRRRRRRRRRRRrrrrrrrrrrrrrrrrrrsssrsssSSSSSSSSSSSSRSSSSSSSSSSsssssssssssssssssrsssssssSSSSSSSSSSSSRSSSSSSSRSRRRRRRrrrrrrrrrrrrrrrrrrrrrrrrrrrrRRRRRSSSSSSSSSSSRSSSSSSSSSSSSSSSSSssssssssssssssssssssssSSSSSRSSSSSSSSSSSSSSSRSSssssssssssrsssssrrrrrrrrrrrrrRRRRRRRRRRRRRRRRRRRRRRRRRRRRRSSSSSSSSSRSSSSSssssssssssssssssssssssSSSSSSSSSSSSSSSSSSSSSSSSSSSsssssssssssssssssssssssssssssssSssssSSSSSSSSSSSSSSSSSSSSSSSSsssssssssssssssSSSSSSSSSSSSSSSsssssssssssssrsssssssssSRSSSSSSSSSRSSSSLLLLLLLLLLLLLLLllllllllllllllllllllllllllllllLLLLLLLLLLLLLLLSSSSSSSSSSSSSSSSSSSSSSSSSSSSssssssssssslsssssssssSSSSSSSSSSSSSSSSSSSSSSSSSSSSSLSssSSsssssssssssssssssssssssssssssssSSSSSSSSSSSSSSSSSSSssssssssssssssSSSSSSSSSSSSSSSSssssssssssssssssssssssssssslSSSRRRRRRRRRRRRRRRRRRRRRRRRRRRRRRRRrrrrrrrrrrrrrrrrrrrrrrrrrrSSRSSSSSSSSSSSSSSRSSSSSSSSSSssssssssssssssssssssrsssssssSSSSSRSSSSSSSSSSR","sssssssssssssssssssssssssssssrsssssssssssssssssssssssssssssssssssssssssssssssssssssssssssssssssssssSSRSSSSSSSSSSSSSSSSSSSSSSSSSSSSSSSSSSSSSSSSSSSSSSSSSSSSSSRSSSsSSSSsssssssssssrssssssssssrssssssrrrrrrrrrrrrrRrssssSSSSSSSSSSSSSSSSSSSSSSSSSSSSSSSSSSSSSSSSSSSSSsssssssssssssssssssssssssssssssrssSSSSSSSSSSSSSSSSSSSSSSSSSSSSSSSSSSSsssssssssssssssssssssssssssssssssssssssssssssssssSSSSSSSSSSSSSSSSSSSSSSSSSssssssssssssssssssssssssSSSSSSSSSSSSSSSSSSSSSSSSSSSssssssssssssssssssllllllllLLLLLLLLLLLLLLLLLLLLLLLLLLLLLLLLLLLLLLLLSSSSSSLSSSSSSssssssssssssssssssssssssSSSSSSSSSSSSSSSSSSSSSSSSSsssssssssssssssssssssssssssssSSSSSSSSSSSSSSSSSSLSSSSSSSsssssslsssssssssssssSSSSSSSSSSSSSSSSSSSSSssssssssssslssssssslsrrrrRRRRRRRRRRRRRRRRRRRRRRRRRRRRRRRRRRrrrrrrrrrrrrrrrrrrrssssrSSSSSSSSSSSSSSSSSRSSSSSSssssssssssssssssssssrsssSSSSSSSSSSSSSRSSSSSSSRRRRRRRrrrrrrrrrrrrrrrrrrrrrrrrrrrrRRRRSSSSSSSRSSSSSSSSSSSSSSSSSSSSssssssssssssssssssssrsSSSSSSSSSSSSSSSSSRSSSSSSssssrssssssssssrrrrrrrrrrrrrRRRRRRRRRRRRRRRRRRRRRRRRRRRRRSSRSSSSSSSSSSSssssssssssssssssssssssSSSSSSSSSSSSSSSRSSSSSSSSSSSssssssssssssssssssssssssssssssSsssSSSSSSSSSSSSSSSSSSSSSSSsssssssssssssssSSSSSSSSSSSSSSSSSssssssssssssssssssssssSSSSSSSSSSSSSSLLLLLLLLLLLLLLLlllllllllllllllllllllllllllllLLLLLLLLLLLLLLSSSSSSSSSSSSSSSSSSSSSSSSSSSSssssssssssssssssssSSSSSSLSSSSSSSSSSSSSSSSSSSSSSSSSSSssssssssssssssssssssssssssssssSSSSSSSSSSSSSSSSSSSssssssssssssssSSSSSSSSSSSSSSSssssssssssssslsssssssslssssssLSSRRRRRRRRRRRRRRRRRRRRRRRRRRRRRRRRrrrrrrrrrrrrrrrrrrrrrrrrrrrrSRSSSSSSSSSSRSSSSSSSSSSSSSSSsssssssssssssssssrsssssssssSSSRSSSSSSSSSSRSS","ssssssssssssssssssssssssssssrssssssssssssssssssssssssssssssssssssssssssssssssssssssssssssssssssssrSSSSSSSSSSSSSSSSSSSSSSSSSSSSSSSSSSSSSSSSSSSSSSSSSSSSSSSSSRSSSSssSSSsssssssssssrsssssssssrssssssrrrrrrrrrrrrrrRsssssSSSSRSSSSSSSSSSSSSSSSSSSSSSSSSSSSSSSSSSSSSSSSSSsssssssssssssssssssssssssssssssssSSSSSSSSSSSSSSSSSSSSSSSSSSSSSSSssssssssssssssssssssssSSsssssssssssssssssssssssssSSSSSSSSSSSSSSSSSSSSSSSsssssssssssssssssssssssssSSSSSSSSSSSSSSSSSSSSSSSSSSsssssssssssslssssslllllllllLLLLLLLLLLLLLLLLLLLLLLLLLLLLLLLLLLLLLLLSSSSSSSSSSSSSSssssssssssssssssssssssssLSSSSSSSSSSSSSSSSSSSSSSSsssssssssssssssssssssssssssSSSSSSSSSSSSSSSSSSSSSSSSSSsssssssssssssssssssssSSSSSSSSSSSSSSSSSSSSSSSssssslssssssssslssssrrrrRRRRRRRRRRRRRRRRRRRRRRRRRRRRRRRrrrrrrrrrrrrrrrrrrrrsrssssSSSSSRSSSSSSSSSSSSSSSSSssssssssrsssssssssssssssSSSSSSSSSRSSSSSSSSRSSSRRRRRRrrrrrrrrrrrrrrrrrrrrrrrrrrrrrRRRRSSSRSSSSSSSSSSSSSSSSSSSSSSSsssssssssssrssssssssssSSSSSSSRSSSSSSSSSSSSSRSsssssssssrsssssrrrrrrrrrrrrrRRRRRRRRRRRRRRRRRRRRRRRRRRRRSSRSSSSSSSSSSSsssssssssssssssssssssSSSSSSSSSSSSSSRSSSSSSSSSSSssssssssssssssssssssssssssssssSsssSSSSSSSSSSSSSSSSSSSSSSSsssssssssssssssSSSSSSSSSSSSSSSSSssssssssssssssssssssssSSSSSSSSSSSSSLLLLLLLLLLLLLLLllllllllllllllllllllllllllllLLLLLLLLLLLLLLLSSSSSSSSSSSSSSSSSSSSSSSSSSsssssssssssssssssssSSSLSSSSSSSSSSSSSSSSSSSSSSSSSSssSsslsssssssssssssssssssssssssssSSSSSSSSSSSSSSSSSSsssssssssssssssSSSSSSSSSSSSSSSSSSSsssssssssssssssssssssssssssssSRRRRRRRRRRRRRRRRRRRRRRRRRRRRRRRRRRrrrrrrrrrrrrrrrrrrrrrrrsssSSSSRSSSSSSSSSSSSSSSSSSSSSSSsssssssssssssssrsssssssssssrSSSSSSSSSSSRSSSS","ssssssssssssssssssssssssssssrsssssssssssssssssssssssssssssssssssssssssssssssssssssssssssssssssrsssSSSSSSSSSSSSSSSSSSSSSSSSSSSSSSSSSSSSSSSSSSSSSSSSSSSSSSSSRSSSSSSssSSSsssssssssrsssssssssrsssssssrsrrrrrrrrrrrrrrssssrSSSSSSSSSSSSSSSSSSSSSSSSSSSSSSSSSSSSSSSSSSSSSSsssssssssssssssssssssssssssssssssSSSSSSSSSSSSSSSSSSSSSSSSSSSSSSSSsssssssssssssssssssssssssssssssssssssssssssssssssSSSSSSSSSSSSSSSSSSSSSSSSssssssssssssssssssssssssSSSSSSSSSSSSSSSSSSSSSSSSSsssssssssssssssssslllllllllLLLLLLLLLLLLLLLLLLLLLLLLLLLLLLLLLLLLLLLSSLSSSSSSSSSSssssssssssssssssssssssssLSSSSSSSSSSSSSSSSSSSSSSSsssssssssssssssssssssssssssSSSSSSSSSSSSSSSSSSSSSSSSSSsssssssssssssssssssssSSSSSSSSSSSSSSSSSSSSSSSSssssssslssssssssslssrrrrrRRRRRRRRRRRRRRRRRRRRRRRRRRRRRRRrrrrrrrrrrrrrrrrrrrssrssssSSSSSSSRSSSSSSSSSSSSSSsssssssssssrsssssssssssssSSSSSSSSSSRSSSSSSSRSSRRRRRRrrrrrrrrrrrrrrrrrrrrrrrrrrrrrRRRRRSSSSSSSSSSSSSSRSSSSSSSSSSSsssssssssssssssssssssSSSSRSSSSSSSSSSSSSSSRSSsssssssrssssssssrrrrrrrrrrrrrRRRRRRRRRRRRRRRRRRRRRRRRRRRRRSSSSSSSSSSSSSssrsssssssssssssssssssSSSSSSSSSSSSSSSSSSSSSSSSSSsssssssssssssssssssssssssssssSsssSSSSSSSSSSSSSSSSSSSSSSSssssssssssssssSSSSSSSSSSSSSSSSssssssssssssssssssssssSSSSSSSSSSSSSSLLLLLLLLLLLLLLllllllllllllllllllllllllllllLLLLLLLLLLLLLLLLSSSSSSSSSSSSSSSSSSSSSSSSsssssssssssssslsssssSSSSSSSSSSSSSSSSSSSSSSSLSSSSSssSSssssssssssssssssssssssssssssssSSSSSSSSSSSSSSSSSSSssssssssssssssssSSSSSSSSSSSSSSSSSsssssssssssssssssssssssssssssslssSRRRRRRRRRRRRRRRRRRRRRRRRRRRRRRRRRRRrrrrrrrrrrrrrrrrrrrrrrsrsssSSSRSSSSSSSSSSSSSSSSSSSSSSSSSssssssssssssssssrsssssssssssRSSSSSSSSSSSRSS","ssssssssssssssssssssssssssssrssssssssssssssssssssssssssssssssssssssssssssssssssssssssssssssrssssssSSSSSSSSSSSSSSSSSSSSSSSSSSSSSSSSSSSSSSSSSSSSSSSSSSSSSSSRSSSSSSSssSSSsssssssssrssssssssrsssssssrsssrrrrrrrrrrrrRrssrsSSSSSSSSSSSSSSSSSSSSSSSSSSSSSSSSSSSSSSSSSSSSSSsssssssssssssssssssssssssssssssssSSSSSSSSSSSSSSSSSSSSSSRSSSSSSSSSSssssssssssssssssssssssssssssssssssssssssssssssssSSSSSSSSSSSSSSSSSSSSSSSsssssssssssssssssssssssssSSSSSSSSSSSSSSSSSSSSSSLSSSssssssslsssssssssslllllllllLLLLLLLLLLLLLLLLLLLLLLLLLLLLLLLLLLLLLLSSSSSSSSSSSSSSssssssslssssssssssssssssSSSSSSSSSSSSSSSSSSSSSSSSSsssssssssssssssssssssssssssssSSSSSSSSSSSSSSSSSSSSSSLSSSSsssssssssssssssssssssssSSSSSSLSSSSSSSSSSSSSSSSSsssssssssssssssssslsssrrrrrRRRRRRRRRRRRRRRRRRRRRRRRRRRRRRRRRrrrrrrrrrrrrrrrrrsssrsssssSSSSSSRSSSSSSSSSSSSSSSSssssssssssssrsssssssssssSSSSSSSSSSSSRSSSSSSRSSRRRRRRrrrrrrrrrrrrrrrrrrrrrrrrrrrrrRRRRRSSSSRSSSSSSSSSSSSSSSSSSSSSsssssssssssssssrssssssSSSSSSSSSSSRSSSSSSSSSSSrssssssssssrssssrrrrrrrrrrrrrRRRRRRRRRRRRRRRRRRRRRRRRRRRRSSSSRSSSSSSSSssssssssssssssssssssssSSSSSSSSSSSSSSSSSSRSSSSSSSssssssssssssssssssssssssssssssSsssSSSSSSSSSSSSSSSSSSSSSSSSssssssssssssssssSSSSSSSSSSSSSSSSSSsssssssssssssssssssssssssSSSSSSSLSSSSLLLLLLLLLLLLLLLLLlllllllllllllllllllllllllllllLLLLLLLLLLLSSSSSLSSSSSSSSSSSSSSSSSSSSSSSSSssssssssssssssssssSSSSSSSSSSSSSSSSSSSSSSSSSSSSSsSSsslsssssssssssssssssssssssssssSSSSSSSSSSSSSSSSSSSSsssssssssssssssssSSSSSSSSSSSSSSSSSSSSSsssssssssssssssssssssssssssssssrRRRRRRRRRRRRRRRRRRRRRRRRRRRRRRRRRRRrrrrrrrrrrrrrrrrrrrsrssssssrSSSSSSSSSSSSSSSSSSSSSSSSSSSSssssssssssssrsssssssssssrssSSSSSSSSSSRSSSS","ssssssssssssssssssssssssssssrssssssssssssssssssssssssssssssssssssssssssssssssssssssssssrssssssssssSSSSSSSSSSSSSSSSSSSSSSSSSSSSSSSSSSSSSSSSSSSSSSSSSSSSSSRSSSSSSSSsssSSsssssssssrssssssssrssssssrssssrrrrrrrrrrrrrrrsssSSSSSSSSSSSSSSSSSSSSSSSSSSSSSSSSSSSSSSSSSSSSSSsssssssssssssssssssssssssssssssssSRSSSSSSSSSSSSSSSSSSSSSSSSSSSSSSSsssssssssssssssssssssssssssssssssssssssssssssssssSSSSSSSSSSSSSSSSSSSSSSsssssssssssssssssssssssssSSSSSSSSSSSSSSSSSSSSSSSLSssssssssslssssssssslllllllllLLLLLLLLLLLLLLLLLLLLLLLLLLLLLLLLLLLLLLSSSSSSSSSSSSSSsssssslsssssssssssssssssSSSSSSSSSSSSSSSSSSSSSSSSSsssssssssssssssssssssssssssssSSSSSSSSSSSSSSSSSSSSSSLSSSSSsssslsssssssssssssssssssSSSSSSSSSSSSSSSSSSSSSSSSSSsssssssssssssssssssssslrrrrrrRRRRRRRRRRRRRRRRRRRRRRRRRRRRRRRRRRrrrrrrrrrrrrrrrssssssssrssSSSSSSSSSSSSSSSSSSSSRSSSSssssssssssssssssssssssssSSRSSSSSSSSSSSSRSSSSSSRRRRRRRrrrrrrrrrrrrrrrrrrrrrrrrrrrrrrRRRRSSRSSSSSSSSSSSSSSSSSSSSSSSSsssssssssssrssssssssssSSSSSSRSSSSSSSSSSSSSRSSSssssssrssssssssssrrrrrrrrrrrrrrRRRRRRRRRRRRRRRRRRRRRRRRRRRSSSRSSSSSSSSSSSsssssssssssssssssssssssSSSSSSSSSSSSSSRSSSSSSSSSSSSsssssssssssssssssssssssssssssssSSsssSSSSSSSSSSSSSSSSSSSSSSSSSSSsssssssssssssssssssSSSSSSSSSSSSSSSSSSSSSSSsssslsssssssssssssssssssssssSSSSSSSSSSSSLLLLLLLLLLLLLLLLLLLLlllllllllllllllllllllllllllllllllLLLLSSSSSSSSSSSSSSSSSSSSSSSSSSSSSSSSSSssssssssssssssssslsssSSSSSSSSSSSSSSSSSSSSSSSSSSSSSSSSssssssssssssssssssssssssssssssSSSSSSSSSSSSSSSSSSSSSsssssssssssssssssSSSSSSSSSSSSSSSSSSSSSSSssssssssssssssssssssssssssssssrRRRRRRRRRRRRRRRRRRRRRRRRRRRRRRRRRRrrrrrrrrrrrrrrrrrrrrssssssrsSSSSSSSSSSSSSSSSSSSSSSSSSSSsssssssssrssssssssssrssssssSSSSSSRSSSSSSSS","ssssssssssssssssssssssssssssrsssssssssssssssssssssssssssssssssssssssssssssssssssssssrsssssssssssssSSSSSSSSSSSSSSSSSSSSSSSSSSSSSSSSSSSSSSSSSSSSSSSSSSSSSRSSSSSSSSSSsssSSssssssssrssssssssrssssssrsssssrrrrrrrrrrrrrrrsssSSSSRSSSSSSSSSSSSSSSSSSSSSSSSSSSSSSSSSSSSSSSSSSsssssssssssssssssssssssssssssssssSSSSSSSSSSSSSSSSSSSSSSSSSSSSSSSSSSsssssssssssssssssssssssssssssssssssssssssssssssssssssssLSSSSSSSSSSSSSSSSSSSSSSSssssssssssssssssssssssssssSSSSSSSSSSSSSLSSSSSSSSSSSSLSsssssssssslssssssssllllllllllLLLLLLLLLLLLLLLLLLLLLLLLLLLLLLLLLLLLSSSSSSSSSSSSSSSSSSSsssssssssssssssssssssssSSSSLSSSSSSSSSSSSSSSSSSsssssssssssssssssssssssssssssSSSSSSSSSSSSSSSSSSSSSSSSSSSSSSSssssssssssssssssssssssssssssSSSSSSSSSSSSSSSSSSSSSSSSSSSssssssssssssssssssssssssrrrrrrrRRRRRRRRRRRRRRRRRRRRRRRRRRRRRRRRRRRrrrrrrrrrsssssrssssssssssSSSSSRSSSSSSSSSSSSSSSSSssssssssssssssrsssssssssSSSSSSSSSSSSSSRSSSSSSRSSRRRRRRrrrrrrrrrrrrrrrrrrrrrrrrrrrrrrRRRRRRRSSSSSSSSSSSRSSSSSSSSSSSSSSsssssssssssssssssssssssSRSSSSSSSSSSSSSSSRSSSSSSsssrsssssssssssssrrrrrrrrrrrrrrrRRRRRRRRRRRRRRRRRRRRRRRRRRSSSSSSSSSSSSSRSSssssssssssssssssssssssssSSSSSSSSSSSSSSSSSSSSSSSSSSRssssssssssssssssssssssssssssssssSSSsSSSSSSSSSSSSSSSSSSSSSSSSSSSSSssssssssssssssssssssSSSSSSSSSSSSSSSSSSSSSSLssssssssssssssssssssssssssssssSSSSSSSSSSSLLLLLLLLLLLLLLLLLLLLllllllllllllllllllllllllllllllllllLLLSSSSSSSSSSSSSSSSSSSSSSSSSSSSSSSSSSSssssssssssssssssssslsSSSSSSSSSSSSSSSSSSSSSSSSSSSSSSSSsssssssssssssssssssssssssssssSSSSSSSSSSSSSSSSSSSSSssssssssssssssssssSSSSSSSSSSSSSSSSSSSSSSssssssssssssssssssssssssssssssrrRRRRRRRRRRRRRRRRRRRRRRRRRRRRRRRRRRrrrrrrrrrrrrrrrrrrrssssssrsSSSSSSSSSSSSSSSSSSSSSSSSSSSssssssssssrsssssssssssrssssSSSSSSRSSSSSSSS","ssssssssssssssssssssssssssssrssssssssssssssssssssssssssssssssssssssssssssssssssssrssssssssssssssssSSSSSSSSSSSSSSSSSSSSSSSSSSSSSSSSSSSSSSSSSSSSSSSSSSSRSSSSSSSSSSSSssssSsssssssrsssssssssrssssssrsssssrrrrrrrrrrrrrrrsssSRSSSSSSSSSSSSSSSSSSSSSSSSSSSSSSSSSSSSSSSSSSSSSsssssssssssssssssssssssssssssssssSSSSSSSSSSSSSSSSSSSSSSSSSSSSSSSSSSSSssrsssssssssssssssssssssssssssssssssssssssslssssssssssslSSSSSSSSSSSSSSSSSSSSSSSSSssssssssssssssssssssssssssssSSSSSSSSSSSSSSSLSSSSSSSSSSSLSSsssssssssslssssssssslllllllllllLLLLLLLLLLLLLLLLLLLLLLLLLLLLLLLLLLLSSSSSSSSSSSSSSSSSSSSSSSsssssssssssssssssssssssSSSSSSSSSSSSSSSSSSSSSSSSssssssssssssssssssssssssssssssssSSSSSSSSSSSSSSSSSSSSSSSSSSSSSSSSSSLsssssssssssssssssssssssssssssssSSSSSSSSSSSSSSSSSSSSSSSSSSSSSSsssssssssssssssssssssssssrrrrrrrrRRRRRRRRRRRRRRRRRRRRRRRRRRRRRRRRRRRRRrrrrrsrsssssssssrsssssssSSSSSSSSSSSSSSSRSSSSSSSSssssssssssssssssssssssssssSSSRSSSSSSSSSSSSRSSSSSRSRRRRRRRrrrrrrrrrrrrrrrrrrrrrrrrrrrrrrrRRRRRSSSSSSSSRSSSSSSSSSSSSSSSSSSSsssssssssssssssssssssssssSRSSSSSSSSSSSSSSSSRSSSSSSSSsrssssssssssssrssssrrrrrrrrrrrrrrrrrRRRRRRRRRRRRRRRRRRRRRRRSSSSSSSSSSSSSSSSSSSSSSSSSsssssrsssssssssssssssssssssSSSSSSSSSSSSSSSSSSSRSSSSSSSSSSSssssssssssssssssssssssssssssssssssSSslSSSSSSSSSSSSSSSSSSSSSSSSSSSSSSSSSSSSSSSSSSSssssssssssssssssssssssssSSSSSSSSSSSSSSSSSSSSSSSSSSSSssssssssssssssssssssssssssssssssSSSSRSSSSSSSSSSSLLLLLLLLLLLLLLLLLLLLLllllllllllllllllllllllllllllllllllllsssssSSSSLSSSSSSSSSSSSSSSSSSSSSSSSSSSSSSSSssssssssssssssssssssssssSSSSSSSSSSSSSSSSSSSSSSSSSSSSSSSSSSSSSssssssssssssssssssssssssssssSSSSSSSSSSSSSSSSSSSSSSSSsssssssssssssssssssssssssSSSSSSSSSSSSSSRSSSSSSSSRSSSssssssrssssssssssssssssssssssssrrrrRRRRRRRRRRRRRRRRRRRRRRRRRRRRRRRRRRRrrrrrrrrrrssrssssssssrsssssssSSSSSSSSSSSSSSSSSSSSSSSSSSSsssssssssrssssssssssssrssssssSSSSSSSRSSSSSSSS"]}
